// The chamber's rules for the order of voting, and for who may file after a cutoff.
import json { Json }
import ./amendments { Amendment, Kind }

pub data Rules {
  list_size: ListSize,
  order: List<Criterion>,
  may_file_late: List<Text> = [],  // the sponsors who may file on a passage that's closing
}

pub Rules is Json

pub type ListSize = Int where it >= 1

// A kind or a sponsor that isn't named comes after those that are.
pub type Criterion =
  | passage             // the lowest number first
  | position            // the earliest in its passage first
  | most_words_changed  // counting those struck and those inserted
  | kind(List<Kind>)
  | sponsor(List<Text>)

// An amendment with a lower rank is voted on first. Each criterion breaks the ties of those before
// it, and the order of filing breaks the rest.
pub fn Rules.rank(self, passage: Int, amendment: Amendment) -> List<Int> {
  change = amendment.change
  var rank = @order.map(criterion => match criterion {
    :passage => passage
    :position => change.start
    :most_words_changed => -(change.width() + change.words.size)
    :kind(kinds) => kinds.find(amendment.kind()) else kinds.size
    :sponsor(sponsors) => sponsors.find(amendment.sponsor) else sponsors.size
  })

  rank.push(amendment.sequence)
  rank
}
