// Decides what the members' corrections make of a motif's row.
import json { Json }
import ./notation { Tokens }

pub type Status = approved | pending | rejected | withdrawn

// `original` quotes the whole row or a part of it, and `replacement` takes that part's place.
pub data Correction is Json {
  id: Text,
  author: Text,
  status: Status,
  edition: Text,
  row: Int,
  original: Phrase,
  replacement: Phrase,
}

// A run of stitches, which is text in JSON.
pub data Phrase { tokens: Tokens }

pub Phrase is Shown {
  fn text(self) -> Text { notation.join_part(@tokens) }
}

pub Phrase is FromText {
  fn read(text: Str) -> Phrase? { Phrase { tokens: notation.split(text) } }
}

// A row as it's published in one edition. Rows are numbered from 1 in each motif.
pub data Published { edition: Text, number: Int, tokens: Tokens }

// The row that a correction makes, where its quote begins at token `at`.
pub data Proposal { correction: Correction, at: Size, tokens: Tokens }

pub type Outcome = as_published | corrected | conflict

// `tokens` is the row to print. In a conflict that's the published row.
pub data Ruling { outcome: Outcome, tokens: Tokens, proposals: List<Proposal> }

pub fn Correction.is_approved_for(self, edition: Str) -> Bool {
  @status == :approved and notation.tidy(@edition) == notation.tidy(edition)
}

// The spec's rule for when a correction applies. An empty quote would match anywhere, and so says
// nothing about which row its author was reading.
spec fn fits(correction: Correction, row: Published, at: Int) -> Bool {
  quote = correction.original.tokens
  correction.status is :approved
    and notation.tidy(correction.edition) == notation.tidy(row.edition)
    and correction.row == row.number
    and quote.size > 0
    and 0 <= at <= row.tokens.size - quote.size
    and notation.matches(row.tokens[at..at + quote.size], quote)
}

spec fn is_sound(proposal: Proposal, row: Published) -> Bool {
  correction = proposal.correction
  fits(correction, row, proposal.at)
    and notation.is_same_but_for_sides(
      proposal.tokens,
      row.tokens[..proposal.at]
        + correction.replacement.tokens
        + row.tokens[proposal.at + correction.original.tokens.size..],
    )
}

pub fn rule_on(row: Published, corrections: [Correction]) -> Ruling {
  // The proposals are exactly the corrections that fit, at each place where they fit.
  claim every proposal in result.proposals {
    corrections.has(proposal.correction) and is_sound(proposal, row)
  }

  claim every correction in corrections {
    every at in 0..row.tokens.size {
      if fits(correction, row, at) {
        any proposal in result.proposals { proposal.correction == correction and proposal.at == at }
      }
    }
  }

  claim match result.outcome {
    :as_published => result.proposals.is_empty() and result.tokens == row.tokens
    :corrected => not result.proposals.is_empty()
      and every proposal in result.proposals { proposal.tokens == result.tokens }
    :conflict => result.tokens == row.tokens
      and any proposal in result.proposals { proposal.tokens != result.proposals[0].tokens }
  }

  // Nobody's correction is overruled, whatever order the server lists them in.
  claim if result.tokens != row.tokens {
    every proposal in result.proposals { proposal.tokens == result.tokens }
  }

  proposals = corrections.flat_map(correction => propose(row, correction))
  if proposals.is_empty() {
    return Ruling { outcome: :as_published, tokens: row.tokens, proposals }
  }

  if proposals.all(proposal => proposal.tokens == proposals[0].tokens) {
    Ruling { outcome: :corrected, tokens: proposals[0].tokens, proposals }
  } else {
    Ruling { outcome: :conflict, tokens: row.tokens, proposals }
  }
}

// A quote that's in the row twice makes two proposals, since either place may be the one meant.
fn propose(row: Published, correction: Correction) -> List<Proposal> {
  claim every proposal in result {
    proposal.correction == correction and is_sound(proposal, row)
  }

  claim every at in 0..row.tokens.size {
    if fits(correction, row, at) {
      any proposal in result { proposal.at == at }
    }
  }

  var proposals = List<Proposal>()
  quote = correction.original.tokens
  if correction.row != row.number
      or not correction.is_approved_for(row.edition)
      or quote.is_empty() {
    return proposals
  }

  for at in 0..row.tokens.size {
    end = at + quote.size
    if end > row.tokens.size or not notation.matches(row.tokens[at..end], quote) { continue }

    var tokens = copy row.tokens[..at]
    tokens.extend(correction.replacement.tokens)
    tokens.extend(row.tokens[end..])

    // The stars are paired so that corrections can't conflict over the spaces around one.
    proposals.push(Proposal { correction, at, tokens: notation.pair_stars(tokens) })
  }

  proposals
}
