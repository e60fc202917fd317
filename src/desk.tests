// The salt is on disk, so without the desk's key in it, a backup would give away every guest's key.
// The expected value is the first half of an HMAC-SHA256, from Python's hmac module.
expect derive_key("the-front-desk-key", "0123456789abcdef") == "b03b2a0cbf68aba9745e79745c7d237f"

// A receipt's fingerprint is made from this text, and may have been saved before there was `setup`.
test "a command without a setup is written as it always was" {
  (start, end) = (`"2027-03-01T10:00:00.000Z"`, `"2027-03-01T11:00:00.000Z"`)
  booking = `"stay":"ann","room":"oak","start":` + start
  fields = each(
    `"type":"book",` + booking + `,"end":` + end,
    `"type":"rebook",` + booking + `,"to_room":"elm","to_start":` + start + `,"to_end":` + end,
  )
  expect json.encode(json.decode<Command>("\{{fields}}")) == "\{{fields}}"
}
