//! The library compares text exactly, so anything invisible that's left around a field would make
//! another edition, character or rhyme.

/// Removes what's blank from both ends, except a variation selector that's straight after the last
/// visible character, and so belongs to it.
pub fn unpadded(text: &str) -> &str {
    let text = text.trim_start_matches(is_blank);
    let end = text.trim_end_matches(is_blank).len();
    let selector = text[end..].chars().next().filter(|&next| is_variation_selector(next));
    &text[..end + selector.map_or(0, char::len_utf8)]
}

/// tests/demo/padding.rs checks that this agrees with the library for every character.
fn is_blank(character: char) -> bool {
    character.is_whitespace() || character.is_control() || is_default_ignorable(character)
}

/// Unicode's Default_Ignorable_Code_Point, which Rust's own library doesn't offer.
fn is_default_ignorable(character: char) -> bool {
    matches!(character,
        '\u{AD}'
        | '\u{34F}'
        | '\u{61C}'
        | '\u{115F}'..='\u{1160}'
        | '\u{17B4}'..='\u{17B5}'
        | '\u{180B}'..='\u{180F}'
        | '\u{200B}'..='\u{200F}'
        | '\u{202A}'..='\u{202E}'
        | '\u{2060}'..='\u{206F}'
        | '\u{3164}'
        | '\u{FE00}'..='\u{FE0F}'
        | '\u{FEFF}'
        | '\u{FFA0}'
        | '\u{FFF0}'..='\u{FFF8}'
        | '\u{1BCA0}'..='\u{1BCA3}'
        | '\u{1D173}'..='\u{1D17A}'
        | '\u{E0000}'..='\u{E0FFF}')
}

fn is_variation_selector(character: char) -> bool {
    matches!(character, '\u{FE00}'..='\u{FE0F}' | '\u{E0100}'..='\u{E01EF}')
}
