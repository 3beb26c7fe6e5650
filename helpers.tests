pub fn tokens(text: Str) -> List<Text> { text.words().map(word => Text(word)) }

pub fn documents(texts: [Text]) -> List<List<Text>> { texts.map(text => tokens(text)) }

// Makes a document of each part of a text, between one "|" and the next.
pub fn split(text: Str) -> List<List<Text>> { text.split('|').map(document => tokens(document)) }

// Makes a text in which each digit is a term, and any other character is a boundary.
pub fn digit_text(texts: [Text]) -> List<List<Size?>> {
  texts.map(text => text.bytes.map(byte => term_of(byte)))
}

fn term_of(byte: u8) -> Size? { Size(try byte.to_digit(10)) }
