import test_tabs { css }
import server/scenarios { wait }
import ./account { joined, signed_in }
import ./main { play }
import ./people { invited }
import ./polls
import ./roll
import ./samples { closing_early, friday, opened }

with scenarios

test "a voter can read who did what once voting had opened" with test_tabs {
  play(() => {
    (id, (olga, _)) = (opened(signed_in("admin"), ["ann", "bo"]), invited("olga", :officer))
    _ = olga.send(Server.roll.add(id, "ann@example.com cy@example.com"))
    olga.send(Server.polls.extend(id, friday() + 1h))
    is_early = each(true, false)
    if is_early { olga.send(closing_early(olga, id)) } else { wait(24h * 5) }

    tab = joined("ann").open_tab("/elections/{id}")
    tab.click("Record")
    ending = if is_early { "olga closed voting early" } else { "Voting closed on time" }
    expect tab.texts(css(".record p")) == [
      "Admin opened voting to 2 voters, until Mar 5, 2027, 6:00 PM.",
      "olga added 1 voter to the roll.",
      "olga extended voting until Mar 5, 2027, 7:00 PM.",
      "{ending}, and the ballots were counted.",
    ]
  })
}
