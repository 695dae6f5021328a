// The sizes, in pixels, that several parts of the picture have to agree on.

pub const panel_width = 470

// This is kept on each side of a panel or the timeline, and below "As hung".
pub const margin = 20
pub const page_width = 2 * panel_width + 3 * margin

// From a panel's top edge down to the bar, as it's seen from the end.
pub const top_to_bar = 68
