import ./audit
import ./catalog
import ./commands
import ./history { first_day, month_text }

// A month or a season. `start` is how many months into the year it begins.
data Named { name: Text, start: Int, months: Int }

test "a date of up to a year means its own months, whichever year its first season is given" {
  (season_line, changed) = each(
    ("", Named { name: "Winter", start: 11, months: 3 }),
    ("season Winter Jan/Mar", Named { name: "Winter", start: 0, months: 3 }),
    ("season Summer Nov/Jan", Named { name: "Summer", start: 10, months: 3 }),
  )
  known = catalog.read("title J\n{season_line}\nfrom Jan 2000 as 1(1)\nvolume Jan-Dec")
  title = known.titles()[0]
  periods = [
    changed,
    Named { name: "Spring", start: 2, months: 3 },
    Named { name: "Fall", start: 8, months: 3 },
    Named { name: "Jan", start: 0, months: 1 },
    Named { name: "Dec", start: 11, months: 1 },
  ]

  opening = periods[each(0..5)]
  for closing in periods {
    // These count months from January 2000.
    first = 12 + opening.start
    last = first + (closing.start + closing.months - 1 - first).floor_mod(12)
    for year in first / 12..=(first + opening.months - 1) / 12 {
      for joint in ["/", "-", " – "] {
        date = "{opening.name} {2000 + year}{joint}{closing.name} {2000 + last / 12}"
        expect commands.numbers_of(title, date).rows.map(row => copy row[2])
          == List.filled_by(last - first + 1, at => month_text(first + at))

        for month in [first - 1, first, last, last + 1] {
          cited = "id,title,volume,issue,date\na,J,{month / 12 + 1},{month % 12 + 1},{date}"
          expect audit.check_citations(cited, known, first_day(59)).rows.is_empty()
            == (first <= month <= last)
        }

        // The patterns and the subscriptions need the year in which it starts.
        is_read = {
          _ = exact(date, title.seasons, 1)
          true
        } catch _ {
          false
        }

        expect is_read == (year == first / 12)
      }
    }
  }
}
