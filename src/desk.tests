// The salt is on disk, so without the desk's key in it, a backup would give away every guest's key.
// The expected value is the first half of an HMAC-SHA256, from Python's hmac module.
expect derive_key("the-front-desk-key", "0123456789abcdef") == "b03b2a0cbf68aba9745e79745c7d237f"
