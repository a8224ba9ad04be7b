// How the page words figures and events.

pub fn francs(amount: Int) -> Text { "{amount.with_commas()} fr" }

pub fn stages(count: Int) -> Text { count.with_noun("stage", "stages") }

pub fn days(count: Int) -> Text { count.with_noun("day", "days") }

pub fn bales(count: Int) -> Text { count.with_noun("bale", "bales") }
