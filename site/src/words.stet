// Phrases that several views share.
import ./cast { name_of }
import ./rules/dinner { Report }
import ./rules/pairing { Couple }
import ./rules/party { Party }

pub table report_label(report: Report) -> Text {
  :exactly(0)       => "No couples"
  :exactly(couples) => couples.with_noun("couple", "couples")
  :odd              => "Odd"
  :even             => "Even"
}

pub table remark(report: Report) -> Str {
  :exactly(0) => "Not one blush."
  :exactly(1) => "I shan’t say who."
  :exactly(_) => "Perfectly scarlet!"
  :odd        => "That’s all, darling."
  :even       => "Zero is even, dear."
}

pub table introduction(party: Party) -> Str {
  :vicarage   => "Three secret couples are among the twelve guests. The other six are unattached."
  :harvest    => "It has been a warm summer, and all twelve guests are in love: six secret couples."
  :regatta    => "Four secret couples, four unattached guests, and only three chairs to a table."
  :riviera    => "Six secret couples. Aunt Odile is home, and will only say if her number is odd."
  :hunt       => "Four secret couples and four unattached guests. Odile has the table of five."
  :masquerade => "Five secret couples and two unattached guests. Odile has half the room."
}

pub fn couple_names(couple: Couple) -> Text {
  "{name_of(couple.first)} and {name_of(couple.second)}"
}
