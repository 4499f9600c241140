// The claims command.
import server/scenarios
import /src/main {
  Files, claims_header, coastal_and_alpine, monthly, prints, refuses, stopped_monthly,
  stopped_weekly, subscriptions_header, three_titles,
}

const claims = "claims patterns holdings subscriptions"

// Of M's first volume, only October and November have come.
fn patchy_monthly(window: Int) -> Files {
  Files {
    patterns: monthly,
    holdings: "title,issues\nM,1(10-11)\n",
    subscriptions: "{subscriptions_header}\nM,,,North,{window}\n",
  }
}

fn subscribed_weekly(window: Int) -> Files {
  subscriptions = "{subscriptions_header}\nWeekly Digest,2020,,Harbour Agency,{window}\n"
  Files { ..stopped_weekly, subscriptions }
}

test "claims go by supplier, as the subscriptions first name them" with scenarios {
  files = Files {
    ..three_titles,
    subscriptions: """
      {subscriptions_header}
      Alp,2022,May 2022,West,
      Alp,Mar 2021,2021,North,
      Coast,2020,2020,NORTH,
      Coast,Jul 2022,,west,46
      """,
  }

  expect files.run("{claims} --today 2023-01-15 --csv") == prints(
    """
      {claims_header}
      West,Coast,4(4),Oct 2022,2022-11-30,0,claim,2023-01-15
      West,Alp,4(1),Spring 2022,2022-05-31,0,claim,2023-01-15
      North,Coast,2(3),Jul 2020,2020-08-30,0,claim,2023-01-15
      North,Alp,3(4),Winter 2021/2022,2022-02-28,0,claim,2023-01-15
      """,
    1,
  )

  // The other titles' rows still give the suppliers their order and their spelling.
  expect files.run("{claims} --today 2023-01-16 --title coast --all") == prints(
    """
      supplier  title  issues  date      due         claims  action    sent
      West      Coast  4(4)    Oct 2022  2022-11-30  0       too late
      North     Coast  2(3)    Jul 2020  2020-08-30  0       claim     2023-01-16
      """,
    1,
  )
}

test "each gap gets the first action that applies" with scenarios {
  files = Files {
    ..patchy_monthly(window: 91),
    sent: """
      title,issues,sent
      M,1(1-3),2022-05-01
      M,1(1-3),2022-07-01
      M,1(1),2022-11-30
      M,1(2),2022-12-01
      M,1(4),2022-12-01
      M,1(5),30 Nov 2022
      M,1(6),2022-12-31
      M,1(10),2022-11-05
      """,
  }

  expect files.run("{claims} --sent sent --all --today 2022-12-30 --csv") == prints(
    """
      {claims_header}
      North,M,1(1),Jan 2022,2022-01-31,3,give up,
      North,M,1(2),Feb 2022,2022-02-28,3,wait,
      North,M,1(3),Mar 2022,2022-03-31,2,claim,2022-12-30
      North,M,1(4),Apr 2022,2022-04-30,1,wait,
      North,M,1(5),May 2022,2022-05-31,1,claim,2022-12-30
      North,M,1(6),Jun 2022,2022-06-30,0,too late,
      North,M,1(7),Jul 2022,2022-07-31,0,too late,
      North,M,1(8),Aug 2022,2022-08-31,0,too late,
      North,M,1(9),Sep 2022,2022-09-30,0,claim,2022-12-30
      """,
    1,
  )
}

test "a combined issue is claimed as one, and a suspended one isn't claimed" with scenarios {
  files = Files {
    patterns: """
      title K
      from Jan 2022 as 1(1)
      volume Jan-Jun Jul+Aug Sep-Dec
      suspended Apr 2022 to 15 Jun 2022
      """,
    holdings: "title,issues\nK,1(2)\nK,1(9/10)\n",
    subscriptions: "{subscriptions_header}\nK,2022,2022,North,\n",
    sent: "title,issues,sent\nK,1(7),2022-09-10\nK,1(8),2022-09-10\nK,1(3-8),2022-10-20\n",
  }

  command = "{claims} --sent sent --since 'Feb 2022' --today 2022-12-15 --csv"
  expect files.run(command) == prints(
    """
      {claims_header}
      North,K,1(3),Mar 2022,2022-03-31,1,claim,2022-12-15
      North,K,1(7/8),Jul/Aug 2022,2022-08-31,2,claim,2022-12-15
      North,K,1(11),Nov 2022,2022-11-30,0,claim,2022-12-15
      """,
    1,
  )

  // A claim for the number that has come since still counts for the rest of its issue.
  later = Files {
    ..files,
    holdings: "title,issues\nK,1(1-3)\nK,1(6/7)\nK,1(9-11)\n",
    sent: "title,issues,sent\nK,1(7),2022-09-10\n",
  }

  expect later.run(command)
    == prints("{claims_header}\nNorth,K,1(8),Jul/Aug 2022,2022-08-31,1,claim,2022-12-15", 1)
}

// Runs of claims

test "a run of claims goes on across a renewal, but not a change of supplier" with scenarios {
  files = Files {
    patterns: coastal_and_alpine,
    holdings: "title,issues\nCoastal Monthly,5(1)-6(9)\nAlpine Quarterly,1-2\n",
    subscriptions: """
      {subscriptions_header}
      Coastal Monthly,2022,,Tidewater Press,
      Coastal Monthly,2020,2020,Harbour Agency,
      Coastal Monthly,2021,2021,harbour agency,
      Alpine Quarterly,2019,,Tidewater Press,
      """,
  }

  expect files.run("{claims} --ranges --today 2022-08-15") == prints(
    """
      supplier         title             issues       date                        due         claims  action  sent
      Tidewater Press  Coastal Monthly   8(1-6)       Jan 2022 to Jun 2022        2022-03-02  0       claim   2022-08-15
      Tidewater Press  Alpine Quarterly  3(1)-4(1)    Spring 2021 to Spring 2022  2021-05-31  0       claim   2022-08-15
      Harbour Agency   Coastal Monthly   6(10)-7(12)  Oct 2020 to Dec 2021        2020-11-30  0       claim   2022-08-15
      """,
    1,
  )
}

test "claims share a row only if they have the same count and action" with scenarios {
  command = "{claims} --sent sent --ranges --today 2022-08-15"
  two_sent = Files {
    ..subscribed_weekly(window: 60),
    sent: """
      {claims_header}
      Harbour Agency,Weekly Digest,12(14-20),7 Apr 2022 to 19 May 2022,2022-04-14,0,claim,2022-06-01
      Harbour Agency,Weekly Digest,12(21-28),26 May 2022 to 14 Jul 2022,2022-06-02,0,claim,2022-07-25
      """,
  }

  expect two_sent.run("{command} --all") == prints(
    """
      supplier        title          issues     date                        due         claims  action    sent
      Harbour Agency  Weekly Digest  12(10-13)  10 Mar 2022 to 31 Mar 2022  2022-03-17  0       too late
      Harbour Agency  Weekly Digest  12(14-20)  7 Apr 2022 to 19 May 2022   2022-04-14  1       claim     2022-08-15
      Harbour Agency  Weekly Digest  12(21-28)  26 May 2022 to 14 Jul 2022  2022-06-02  1       wait
      Harbour Agency  Weekly Digest  12(29-31)  21 Jul 2022 to 4 Aug 2022   2022-07-28  0       claim     2022-08-15
      """,
    1,
  )

  one_sent = Files {
    ..subscribed_weekly(window: 90),
    sent: "title,issues,sent\nWeekly Digest,12(14-20),2022-06-01\n",
  }

  expect one_sent.run(command) == prints(
    """
      supplier        title          issues     date                       due         claims  action  sent
      Harbour Agency  Weekly Digest  12(14-20)  7 Apr 2022 to 19 May 2022  2022-04-14  1       claim   2022-08-15
      Harbour Agency  Weekly Digest  12(21-31)  26 May 2022 to 4 Aug 2022  2022-06-02  0       claim   2022-08-15
      """,
    1,
  )
}

test "a claim for a range holds back each of its issues" with scenarios {
  files = Files {
    ..subscribed_weekly(window: 60),
    sent: "title,issues,sent\nWeekly Digest,12(10-31),2022-08-15\n",
  }

  expect files.run("{claims} --sent sent --ranges --today 2022-08-16")
    == prints("Nothing to claim.")
}

test "a range of claims never takes in a gap that's waiting, though that isn't listed"
    with scenarios {
  files = Files { ..patchy_monthly(window: 999), sent: "title,issues,sent\nM,1(4),2022-12-20\n" }
  expect files.run("{claims} --sent sent --ranges --since 2022-02 --today 2022-12-30 --csv")
    == prints(
      """
        {claims_header}
        North,M,1(2-3),Feb 2022 to Mar 2022,2022-02-28,0,claim,2022-12-30
        North,M,1(5-9),May 2022 to Sep 2022,2022-05-31,0,claim,2022-12-30
        """,
      1,
    )
}

test "a suspension ends a run of claims, even if it skips no number" with scenarios {
  files = Files {
    patterns: """
      title R
      from Jan 2022 as 1(1)
      volume Jan-Dec
      suspended Apr 2022 to Jun 2022
      from Jul 2022 as 1(4)
      title Q
      from Jan 2022 as 1(1)
      volume Jan Apr Jul Oct
      suspended Feb 2022
      """,
    holdings: "title,issues\nR,1(1)\n",
    subscriptions: "{subscriptions_header}\nR,,,North,\nQ,,,North,\n",
  }

  expect files.run("{claims} --ranges --today 2022-09-05") == prints(
    """
      supplier  title  issues  date                  due         claims  action  sent
      North     R      1(2-3)  Feb 2022 to Mar 2022  2022-02-28  0       claim   2022-09-05
      North     R      1(4-5)  Jul 2022 to Aug 2022  2022-07-31  0       claim   2022-09-05
      North     Q      1(1)    Jan 2022              2022-01-31  0       claim   2022-09-05
      North     Q      1(2-3)  Apr 2022 to Jul 2022  2022-04-30  0       claim   2022-09-05
      """,
    1,
  )
}

// The sent file

test "the sent file may be empty, or be several days' output" with scenarios {
  empty = Files { ..patchy_monthly(window: 92), sent: "" }
  expect empty.run("{claims} --sent sent --today 2023-01-01 --csv")
    == prints("{claims_header}\nNorth,M,1(12),Dec 2022,2022-12-31,0,claim,2023-01-01", 1)

  appended = Files {
    ..patchy_monthly(window: 91),
    sent: """
      {claims_header}
      North,M,1(8),Aug 2022,2022-08-31,0,too late,
      North,M,1(9),Sep 2022,2022-09-30,0,claim,2022-12-30
      {claims_header}
      North,M,1(12),Dec 2022,2022-12-31,0,claim,2023-01-01
      """,
  }

  command = "{claims} --sent sent --today 2023-01-28"
  expect appended.run(command) == prints("Nothing to claim.")
  expect appended.run("{command} --csv") == prints(claims_header)
  expect appended.run("{command} --csv --all --since 2022-12")
    == prints("{claims_header}\nNorth,M,1(12),Dec 2022,2022-12-31,1,wait,")
}

test "old claims don't count against a later issue that has their number" with scenarios {
  files = Files {
    patterns: """
      {monthly}
      suspended Apr 2022 to Mar 2023
      from Apr 2023 as 1(4)
      title E
      from Jan 2023 as 1(1)
      volume Jan-Dec
      """,
    holdings: "title,issues\nM,1(1-3)\nE,1(1)\nE,1(4)\n",
    subscriptions: "{subscriptions_header}\nM,,,North,\nE,,,North,\n",
    sent: """
      title,issues,sent
      M,1(4),2022-05-05
      M,1(4),2022-06-05
      M,1(4),2022-07-06
      E,1(2),2023-01-31
      E,1(3),2023-03-01
      """,
  }

  expect files.run("{claims} --sent sent --today 2023-05-05 --csv") == prints(
    """
      {claims_header}
      North,M,1(4),Apr 2023,2023-04-30,0,claim,2023-05-05
      North,E,1(2),Feb 2023,2023-02-28,0,claim,2023-05-05
      North,E,1(3),Mar 2023,2023-03-31,1,claim,2023-05-05
      """,
    1,
  )
}

test "a range that was claimed still counts once its end is suspended" with scenarios {
  files = Files {
    ..stopped_monthly,
    subscriptions: "{subscriptions_header}\nM,,,North,999\n",
    sent: "",
  }

  appended = files.run("{claims} --sent sent --ranges --today 2022-08-05 --csv")
  expect appended == prints(
    "{claims_header}\nNorth,M,1(4-7),Apr 2022 to Jul 2022,2022-04-30,0,claim,2022-08-05",
    1,
  )

  later = Files {
    ..files,
    sent: appended.stdout,
    patterns: "{monthly}\nsuspended since Jun 2022\n",
  }

  expect later.run("{claims} --sent sent --ranges --today 2022-09-10") == prints(
    """
      supplier  title  issues  date                  due         claims  action  sent
      North     M      1(4-5)  Apr 2022 to May 2022  2022-04-30  1       claim   2022-09-10
      """,
    1,
  )
}

test "a range that was claimed outlasts any later change to the patterns" with scenarios {
  files = Files {
    patterns: """
      title C
      from Jan 2022 as 1(1)
      volume Jan-Dec
      ceased May 2022
      title S
      from Jan 2022 as 1(1)
      volume Jan-Dec
      suspended Apr 2022
      suspended Jul 2022
      title N
      from Jan 2022 as 1(1)
      volume Jan-Dec
      suspended Apr 2022 to Jun 2022
      title P
      from Jan 2022 as 1(1)
      volume Jan-Dec
      from Oct 2022 as 2(1)
      volume Oct Jan Apr Jul
      """,
    holdings: """
      title,issues
      C,1(1-3)
      S,1(1-2)
      S,1(9)-2(1)
      N,1(1-3)
      N,1(8)-2(1)
      P,1(1-8)
      P,2(2)
      """,
    subscriptions: "{subscriptions_header}\nC,,,North,\nS,,,North,\nN,,,North,\nP,,,North,\n",
    sent: """
      title,issues,sent
      C,1(4)-2(1),2023-02-05
      S,1(4-7),2023-02-05
      N,1(4-6),2023-02-05
      P,1(9-12),2023-02-05
      """,
  }

  expect files.run("{claims} --sent sent --all --today 2023-02-20 --csv") == prints(
    """
      {claims_header}
      North,C,1(4),Apr 2022,2022-04-30,1,wait,
      North,C,1(5),May 2022,2022-05-31,1,wait,
      North,S,1(3),Mar 2022,2022-03-31,0,claim,2023-02-20
      North,S,1(5),May 2022,2022-05-31,1,wait,
      North,S,1(6),Jun 2022,2022-06-30,1,wait,
      North,S,1(8),Aug 2022,2022-08-31,0,claim,2023-02-20
      North,N,1(7),Jul 2022,2022-07-31,0,claim,2023-02-20
      North,P,1(9),Sep 2022,2022-09-30,1,wait,
      North,P,2(1),Oct 2022,2022-10-31,0,claim,2023-02-20
      """,
    1,
  )
}

test "a sent range may have equal ends, or end at a whole volume" with scenarios {
  sent = """
    title,issues,sent
    M,0-0,2022-07-20
    M,1(13-13),2022-07-20
    M,1(5-5),2022-06-10
    M,1(6)-1,2022-07-20
    """
  files = Files { ..stopped_monthly, sent }
  expect files.run("{claims} --sent sent --all --today 2022-08-01 --csv") == prints(
    """
      {claims_header}
      North,M,1(4),Apr 2022,2022-04-30,0,claim,2022-08-01
      North,M,1(5),May 2022,2022-05-31,1,claim,2022-08-01
      North,M,1(6),Jun 2022,2022-06-30,1,wait,
      North,M,1(7),Jul 2022,2022-07-31,1,wait,
      """,
    1,
  )
}

test "a lone volume with no issues is refused, though a range of just it isn't" with scenarios {
  files = Files { ..stopped_monthly, sent: "title,issues,sent\nM,0-0,2022-07-20\nM,0,2022-07-20\n" }
  expect files.run("{claims} --sent sent --all --today 2022-08-01 --csv")
    == refuses("sent:3: no issues are expected in volume 0")
}

test "the holdings refuse an unexpected end that the sent file accepts" with scenarios {
  files = Files {
    ..stopped_monthly,
    holdings: "title,issues\nM,1(1-3)\nM,1(6-13)\n",
    sent: "title,issues,sent\nM,1(6-13),2022-07-20\n",
  }

  expect files.run("{claims} --sent sent --all --today 2022-08-01 --csv")
    == refuses("holdings:3: 1(13) isn't an expected issue, so a range can't end at it")
}

test "a mistake in the sent file is blamed on it, even with no subscription" with scenarios {
  (row, message) = each(
    ("New,1,2022-01-01", "no pattern is given for 'New'"),
    ("Old,1,2022", "can't read '2022' as one day: write it as in 2022-06-01"),
    ("Old,1(2-1),2022-01-01", "a range ends before it starts"),
    ("Old,1-40,2022-01-01", "volume 40 can't be held yet: volumes from 7 on begin after next year"),
  )
  files = Files {
    ..three_titles,
    subscriptions: "{subscriptions_header}\nCoast,,,,\n",
    sent: "title,issues,sent\nCoast,1,2022-01-01\n{row}\n",
  }

  expect files.run("{claims} --sent sent --today 2023-01-15") == refuses("sent:3: {message}")
  expect files.run("{claims} --sent none") == refuses("none: no such file or folder")
  expect files.run("{claims} --sent holdings")
    == refuses("holdings:1: the header needs these columns: title, issues, sent")
}
