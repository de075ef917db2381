// The first half of a double click can put another book under the pointer, and the second half
// isn't meant for that one.
pub fn is_first_click(click: PointerEvent) -> Bool { click.click_count <= 1 }
