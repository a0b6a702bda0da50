// Phrases that several views share.
import ./cast { name_of }
import ./rules/dinner { Report }
import ./rules/pairing { Couple }
import ./rules/party { Aunt, Party }

pub table report_label(report: Report) -> Text {
  :exactly(0)       => "No couples"
  :exactly(couples) => couples.with_noun("couple", "couples")
  :odd              => "Odd"
  :even             => "Even"
}

// A remark is only decoration, and never hints at more than the report says.
pub table remark(aunt: Aunt, report: Report) -> Str {
  _         | :odd        => "That’s all, darling."
  _         | :even       => "Which may be none."
  :maud     | :exactly(0) => "Not one blush."
  :maud     | :exactly(1) => "I shan’t say who."
  :maud     | _           => "Perfectly scarlet!"
  :prudence | :exactly(0) => "Quite proper."
  :prudence | :exactly(1) => "Over the soup, too."
  :prudence | _           => "My smelling salts!"
  :winifred | :exactly(0) => "Oh, what a pity."
  :winifred | :exactly(1) => "Bless their hearts."
  :winifred | _           => "I must buy a hat!"
  _         | :exactly(0) => "Cold as the fish."
  _         | _           => "I miss nothing."
}

pub table introduction(party: Party) -> Str {
  :vicarage   => "Three secret couples are among the twelve guests. The other six are unattached."
  :harvest    => "It has been a warm summer, and all twelve guests are in love: six secret couples."
  :regatta    => "Four secret couples, four unattached guests, and only three chairs to a table."
  :riviera    => "Six secret couples. Aunt Odile is home, and will only say if her number is odd."
  :hunt       => "Four secret couples and four unattached guests. Odile has the table of five."
  :masquerade => "Five secret couples and two unattached guests. Odile has half the room."
}

pub fn couple_names(couple: Couple) -> Text {
  "{name_of(couple.first)} and {name_of(couple.second)}"
}
