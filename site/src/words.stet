// How the page words figures and events.
import ./rules/rumor { Tale }

pub fn francs(amount: Int) -> Text { "{amount.with_commas()} fr" }

pub fn stages(count: Int) -> Text { count.with_noun("stage", "stages") }

pub fn days(count: Int) -> Text { count.with_noun("day", "days") }

pub fn bales(count: Int) -> Text { count.with_noun("bale", "bales") }

pub fn sous(count: Int) -> Text { count.with_noun("sou", "sous") }

pub table expectation(tale: Tale) -> Str {
  :plain     => "a giraffe"
  :tall      => "a giant"
  :monstrous => "a monster"
}
