# Room device announcements
A UDP broker that shows hotel guests only the televisions and speakers that belong to their stay.
