pub fn tokens(text: Str) -> List<Text> { text.words().map(word => Text(word)) }

pub fn documents(texts: [Text]) -> List<List<Text>> { texts.map(text => tokens(text)) }
