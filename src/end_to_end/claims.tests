// The claims command.
import server/scenarios
import /src/main { Files, claims_header, prints, refuses, stopped_monthly }

const claims = "claims patterns holdings subscriptions"

test "a sent range may have equal ends, or end at a whole volume" with scenarios {
  sent = """
    title,issues,sent
    M,0-0,2022-07-20
    M,1(13-13),2022-07-20
    M,1(5-5),2022-06-10
    M,1(6)-1,2022-07-20
    """
  files = Files { ..stopped_monthly, sent }
  expect files.run("{claims} --sent sent --all --today 2022-08-01 --csv") == prints(
    """
      {claims_header}
      North,M,1(4),Apr 2022,2022-04-30,0,claim,2022-08-01
      North,M,1(5),May 2022,2022-05-31,1,claim,2022-08-01
      North,M,1(6),Jun 2022,2022-06-30,1,wait,
      North,M,1(7),Jul 2022,2022-07-31,1,wait,
      """,
    1,
  )
}

test "a lone volume with no issues is refused, though a range of just it isn't" with scenarios {
  files = Files { ..stopped_monthly, sent: "title,issues,sent\nM,0-0,2022-07-20\nM,0,2022-07-20\n" }
  expect files.run("{claims} --sent sent --all --today 2022-08-01 --csv")
    == refuses("sent:3: no issues are expected in volume 0")
}

test "the holdings refuse an unexpected end that the sent file accepts" with scenarios {
  files = Files {
    ..stopped_monthly,
    holdings: "title,issues\nM,1(1-3)\nM,1(6-13)\n",
    sent: "title,issues,sent\nM,1(6-13),2022-07-20\n",
  }

  expect files.run("{claims} --sent sent --all --today 2022-08-01 --csv")
    == refuses("holdings:3: 1(13) isn't an expected issue, so a range can't end at it")
}
