// The gaps command.
import server/scenarios
import /src/main {
  Files, coastal_and_alpine, examples, prints, refuses, stopped_monthly, stopped_weekly,
  subscriptions_header, three_titles,
}

test "gaps lists missing and overdue issues" with scenarios {
  expect examples.run("gaps patterns holdings --today 2022-08-15") == prints(
    """
      title                 issue      date              due         status
      Coastal Studies       13(4)      Jan 2020          2020-03-01  missing
      Coastal Studies       14(10/11)  Jul/Aug 2021      2021-09-30  missing
      Coastal Studies       15(3)      Apr 2022          2022-05-30  overdue
      Alpine Botany Review  4(4)       Winter 1947/1948  1948-02-29  missing
      """,
    1,
  )
  expect examples.run("gaps patterns holdings --today 2022-05-30 --since 2021-09")
    == prints("No issues are missing or overdue.")

  files = Files { ..examples, holdings: "title,issues\nCoastal Studies,12(9/10)\n" }
  expect files.run("gaps patterns holdings --today 2019-10-01 --since 2019-06 --csv") == prints(
    "title,issue,date,due,status\nCoastal Studies,12(11),Jul/Aug 2019,2019-09-30,overdue",
    1,
  )
}

test "an issue just before a change of pattern can be reported" with scenarios {
  files = Files {
    patterns: """
      title F
      from Jan 2021 as 1(1)
      volume Jan-Dec
      from Fall 2021 as 2(1)
      volume Oct Jan Apr Jul
      """,
    holdings: "title,issues\nF,1(1-8)\nF,2(1)\n",
  }

  expect files.run("gaps patterns holdings --today 2021-11-15 --csv")
    == prints("title,issue,date,due,status\nF,1(9),Sep 2021,2021-09-30,missing", 1)
}

test "gaps can keep to those that belong to a subscription" with scenarios {
  files = Files {
    ..three_titles,
    subscriptions: """
      {subscriptions_header}
      Coast,Jul 2022,,,
      coast,2020,2020,North,90
      Alp,2021,2021,West,
      """,
  }

  command = "gaps patterns holdings --subscriptions subscriptions --today 2023-01-15"
  expect files.run("{command} --csv") == prints(
    """
      title,issue,date,due,status
      Coast,2(3),Jul 2020,2020-08-30,missing
      Coast,4(4),Oct 2022,2022-11-30,overdue
      Alp,2(4),Winter 2020/2021,2021-02-28,missing
      Alp,3(4),Winter 2021/2022,2022-02-28,overdue
      """,
    1,
  )
  expect files.run("{command} --title Old") == prints("No issues are missing or overdue.")
}

test "a subscription can't give a winter the year that it ends in" with scenarios {
  subscriptions = "{subscriptions_header}\nM,Winter 2022/Spring 2022,,North,\n"
  files = Files { ..stopped_monthly, subscriptions }
  expect files.run("gaps patterns holdings --subscriptions subscriptions --today 2022-08-01")
    == refuses("subscriptions:2: can't read the date 'Winter 2022/Spring 2022'")
}

test "gaps can print a run on one row" with scenarios {
  expect stopped_weekly.run("gaps patterns holdings --ranges --today 2022-08-15") == prints(
    """
      title          issue      date                       due         status
      Weekly Digest  12(10-31)  10 Mar 2022 to 4 Aug 2022  2022-03-17  overdue
      """,
    1,
  )
  expect stopped_weekly.run("gaps patterns holdings --ranges --today 2022-03-17")
    == prints("No issues are missing or overdue.")
}

test "a run of gaps is written as coverage writes a range, and a lone gap as ever" with scenarios {
  files = Files {
    patterns: coastal_and_alpine,
    holdings: """
      title,issues
      Coastal Monthly,"5(1-2), 5(4-6), 5(11)-6(10), 7(3-5), 7(9)-8(2)"
      Alpine Quarterly,1(3)-3(2)
      """,
  }

  expect files.run("gaps patterns holdings --ranges --today 2022-08-15") == prints(
    """
      title             issue       date                        due         status
      Coastal Monthly   5(3)        Mar 2019                    2019-04-30  missing
      Coastal Monthly   5(7/8-10)   Jul/Aug 2019 to Oct 2019    2019-09-30  missing
      Coastal Monthly   6(11)-7(2)  Nov 2020 to Feb 2021        2020-12-30  missing
      Coastal Monthly   7(6-7/8)    Jun 2021 to Jul/Aug 2021    2021-07-30  missing
      Coastal Monthly   8(3-6)      Mar 2022 to Jun 2022        2022-04-30  overdue
      Alpine Quarterly  1(1-2)      Spring 2019 to Summer 2019  2019-05-31  missing
      Alpine Quarterly  3(3)-4(1)   Fall 2021 to Spring 2022    2021-11-30  overdue
      """,
    1,
  )
}

test "a run of gaps keeps to the subscriptions, whoever supplies them" with scenarios {
  options = "--ranges --subscriptions subscriptions --since 2020-03 --today 2022-08-15"
  command = "gaps patterns holdings {options}"
  one_supplier = Files {
    patterns: coastal_and_alpine,
    holdings: "title,issues\n\n",
    subscriptions: "{subscriptions_header}\nCoastal Monthly,2020,Sep 2021,Harbour Agency,\n",
  }

  expect one_supplier.run(command) == prints(
    """
      title            issue      date                  due         status
      Coastal Monthly  6(3)-7(9)  Mar 2020 to Sep 2021  2020-04-30  overdue
      """,
    1,
  )

  two_suppliers = Files {
    ..one_supplier,
    subscriptions: """
      {subscriptions_header}
      Coastal Monthly,2020,2020,North,
      Coastal Monthly,2021,Nov 2021,West,
      Coastal Monthly,2022,,West,
      Alpine Quarterly,,,West,
      """,
  }

  expect two_suppliers.run("{command} --title 'coastal monthly' --csv") == prints(
    """
      title,issue,date,due,status
      "Coastal Monthly","6(3)-7(11)","Mar 2020 to Nov 2021","2020-04-30","overdue"
      Coastal Monthly,8(1-6),Jan 2022 to Jun 2022,2022-03-02,overdue
      """,
    1,
  )
}

test "a run of gaps doesn't call suspended issues missing" with scenarios {
  files = Files { ..examples, holdings: "title,issues\nCoastal Studies,\"12(1)-13(5), 14\"\n" }
  expect files.run("gaps patterns holdings --title 'Coastal Studies' --ranges --today 2021-12-01")
    == prints(
      """
        title            issue         date                      due         status
        Coastal Studies  13(6)         Mar 2020                  2020-04-30  missing
        Coastal Studies  13(10/11-12)  Jul/Aug 2020 to Sep 2020  2020-09-30  missing
        Coastal Studies  15(1)         Oct 2021                  2021-11-30  overdue
        """,
      1,
    )
}
