// The guild's server of patterns, motifs and the symbol table. README.md describes what it sends.
import error
import json { Json }
import web
import ./notation
import ./shawl { Motif, Name, Part, Plan }
import ./stitches { Symbols, Tally }

pub type PatternServer { api: web.Client }

pub fn PatternServer.new(take api: web.Client) -> PatternServer { PatternServer { api } }

// A pattern links to its motifs by name, so it can't send the command to another host.
pub data Pattern is Json {
  title: Name,
  designer: Name,
  motifs: ByPart<Name>,
  sizes: Map<Text, Plans>,
}

pub type Plans = ByPart<Plan> where it.center.start is not :carry_on, "the center can't carry on"

pub data ByPart<T> { center: T, border: T, edging: T }

pub fn ByPart.of(self, part: Part) -> read T {
  // The claims of `assemble` find each part's motif and plan through this function.
  claim if part is :center { identical(result, @center) }
  claim if part is :border { identical(result, @border) }
  claim if part is :edging { identical(result, @edging) }

  match part {
    :center => @center
    :border => @border
    :edging => @edging
  }
}

// Returns none if the guild has no such pattern in this edition.
pub fn PatternServer.pattern(self, name: Str, edition: Str) -> Pattern? {
  claim if succeeds {
    match result {
      some(pattern) => any web.Client.get_json<Pattern> returned sent { identical(sent, pattern) }
      none => web.Client.get_json<Pattern> failed error.Error { cause: :missing, .. }
    }
  }

  @api.get_json<Pattern>(
    "/patterns/{web.path_safe(name)}/{web.path_safe(edition)}.json"
  ) catch error.Error { cause: :missing, .. } {
    none
  }
}

pub fn PatternServer.motif(self, name: Str, edition: Str) -> Motif {
  claim if succeeds { web.Client.get_json<Motif> returned result }

  @api.get_json<Motif>("/motifs/{web.path_safe(name)}/{web.path_safe(edition)}.json")
}

// A key of the symbol table. It's tidied as a row's words are, so two that look the same are a
// duplicate, which JSON's reader refuses.
data Symbol { name: Text }

Symbol is Shown {
  fn text(self) -> Text { @name }
}

Symbol is FromText {
  fn read(text: Str) -> Symbol? { Symbol { name: notation.tidy(text) } }
}

pub fn PatternServer.symbols(self) -> Symbols {
  // The table has all of the guild's symbols, with their counts, and no others.
  claim if succeeds {
    any web.Client.get_json<Map<Symbol, Tally>> returned sent {
      every name: Text { result.get(name) == sent.get(Symbol { name }) }
    }
  }

  entries = @api.get_json<Map<Symbol, Tally>>("/symbols.json").entry_list()
  Map.of(entries, entry => (entry.key.name, entry.value))
}
