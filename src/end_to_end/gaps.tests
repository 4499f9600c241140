// The gaps command.
import server/scenarios
import /src/main { Files, refuses, stopped_monthly }

test "a subscription can't give a winter the year that it ends in" with scenarios {
  subscriptions = "title,from,to,supplier,window\nM,Winter 2022/Spring 2022,,North,\n"
  files = Files { ..stopped_monthly, subscriptions }
  expect files.run("gaps patterns holdings --subscriptions subscriptions --today 2022-08-01")
    == refuses("subscriptions:2: can't read the date 'Winter 2022/Spring 2022'")
}
