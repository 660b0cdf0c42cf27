import ./bases { Base }
import ./code { Amino }

pub fn letters(text: Str) -> List<Base> {
  text.lower_ascii().bytes.map(byte => Base.from_name("{Char(byte)}") else panic("not a base"))
}

pub fn written(protein: [Amino]) -> Text { protein.map(amino => amino.letter).join("") }
