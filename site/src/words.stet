// The names that the page gives to things.

// Patches have letters, and stops have numbers.
pub fn patch_name(patch: Int) -> Text { "{Char(u8(65 + patch))}" }

pub fn stop_name(stop: Int) -> Text { "{stop + 1}" }
