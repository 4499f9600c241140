// Titles and labels for the other modules' tests.
import time { Date }
import ./catalog { Catalog }
import ./commands { Collection }
import ./inventory
import ./label { Label }
import ./run { Horizon, Run }
import ./title { Title }

// Describes a title by the lines of a patterns file, separated by semicolons.
pub fn title_of(lines: Str) -> Title {
  catalog.read("title J\n{lines.replace("; ", "\n")}").titles()[0]
}

// Each volume has 1, 2/3 and 4, from October on. 2(4), of September 2021, was suspended.
pub fn sample() -> Title {
  title_of("from Oct 2019 as 1(1); volume Oct Jul+Aug Sep; suspended Sep 2021")
}

pub fn sample_run() -> Run { run.predict(sample(), Horizon { year: 2023 }) }

// What a holdings file holds of all the known titles.
pub fn collection_of(known: Catalog, holdings: Str, today: Date) -> Collection {
  Collection { titles: known.titles(), listed: inventory.read(holdings, known), today }
}

pub fn labels(text: Str) -> List<Label> {
  text.words().map(word => Label.read(word) else panic("the test gives labels"))
}

pub fn day(text: Str) -> Date { Date.parse(text) else panic("the test gives a date") }

type Small = Int where 0 <= it <= 5

// A label in or near the sample's run. There are few, so generated ones often meet.
pub data NearLabel { volume: Small, first: Small, is_combined: Bool }

pub fn NearLabel.label(self) -> Label {
  Label { volume: @volume, first: @first, last: if @is_combined { @first + 1 } else { @first } }
}
