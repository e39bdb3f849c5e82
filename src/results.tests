// What the page shows once an election has closed, and what it prints. samples.tests has the count
// by hand.
import test_tabs { BrowserTab, css }
import server/scenarios
import ../share/ballot { Ballot }
import ../share/election { Contest, Details }
import ./account { joined, signed_in }
import ./main { play }
import ./printing { is_within_margins, print }
import ./samples { ballot_for, board, list_of, six_ballots, voted_in }

with scenarios

// Holds an election, and opens its result as a voter.
fn result_of(ballots: [Ballot], contest: Contest = board()) -> BrowserTab {
  id = voted_in(signed_in("admin"), ballots, contest)
  scenarios.wait(24h * 5)
  joined("ann").open_tab("/elections/{id}")
}

test "a voter sees who is elected, and which list passed a seat on" with test_tabs {
  play(() => {
    tab = result_of(six_ballots())
    expect tab.texts(css(".delegates span"))
      == ["Nurses, 3 seats", "Technicians, 1 seat", "Doctors, 1 seat"]
    expect tab.texts(css(".delegates dd")) == ["Carla", "Anna", "Deniz", "Farid", "Hugo"]
    expect tab.count(css("circle.tint-0")) == 3 and tab.count(css("circle.tint-2")) == 1
    expect tab.texts(css(".remark")) is [remark] and remark.starts_with("Doctors earned more seats")

    expect tab.texts(css(".ranking .name"))
      == ["Carla", "Anna", "Deniz", "Bruno", "Farid", "Eva", "Greta", "Hugo"]
    expect tab.texts(css(".score strong")) == ["4", "2", "1", "0", "2", "1", "0", "5"]
    expect tab.texts(css(".tint-1 .score small")) == ["Elected", "Not elected", "Not elected"]
    expect tab.attribute(css(".tint-1 .elected .bar"), "style") is some(style)
      and style.contains("40%")
  })
}

test "the result says where lots decided it" with test_tabs {
  play(() => {
    tab = result_of([ballot_for(0, []), ballot_for(1, ["Eva"]), ballot_for(none, [])], Contest {
      ..board(),
      lists: board().lists[..2],
    })

    expect tab.texts(css(".remark"))
      == ["Nurses and Technicians had the same average for the last seat, so lots were drawn."]
    expect tab.texts(css(".tint-0 .score small"))
      is ["Elected by lot", "Elected by lot", _, "Lost the lot"]
    expect tab.texts(css(".tint-1 .score small"))[0] == "Elected"
  })
}

test "with too few candidates and no ballots, all are elected and the other seats stay empty"
    with test_tabs {
  play(() => {
    tab = result_of([], Contest { ..board(), lists: board().lists[1..] })
    expect tab.texts(css(".remark")) == ["Every candidate is elected, and 1 seat stays empty."]
    expect tab.count(css("circle.vacant")) == 1 and tab.count(css(".elected")) == 4
  })
}

fn cells(tab: BrowserTab, selector: Str, width: Size) -> List<Text> {
  var rows = List<Text>()
  texts = tab.texts(css("{selector} tbody td"))
  for row in texts.chunks(width) { rows.push(row.join(" | ")) }
  rows
}

test "the lists' votes and averages are those that were worked out by hand" with test_tabs {
  play(() => {
    tab = result_of(six_ballots())
    expect cells(tab, ".list-votes", 7) == [
      "NUR Nurses | 1 | 7 | 2 | 9 | 40.9% | 3",
      "DOC Doctors | 1 | 5 | 3 | 8 | 36.4% | 1",
      "TEC Technicians | 1 | 3 | 2 | 5 | 22.7% | 1",
    ]
    expect tab.is_visible(
      "3 ballots started from a blank sheet, and 1 stayed blank. 8 empty lines on those sheets counted for nobody."
    )
    expect cells(tab, ".averages", 4) == [
      "÷ 1 | Seat 1 9.00 | Seat 3 5.00 | Seat 2 8.00",
      "÷ 2 | Seat 4 4.50 | 2.50 | No candidate 4.00",
      "÷ 3 | Seat 5 3.00 | 1.67 | No candidate 2.67",
      "÷ 4 | 2.25 | No candidate 1.25 | No candidate 2.00",
    ]
  })
}

// ## In print, and on a wide screen

fn contest_with(lists: Size, seats: Int) -> Contest {
  Contest {
    details: Details { title: "Assembly", seats },
    lists: List.filled_by(lists, at => list_of("Union {at}", "U{at}", ["A{at}", "B{at}", "C{at}"])),
  }
}

test "with twelve lists, every average and seat number is printed within the margins"
    with test_tabs {
  play(() => {
    // The last three lists have 14, 7 and 7 votes, so they take 3, 2 and 2 seats.
    tab = result_of([11, 11, 10, 9].map(list => ballot_for(Size(list), [])), contest_with(12, 7))
    print(tab)
    expect tab.texts(css(".averages .list-tag")).sorted()
      == List.filled_by(7, at => "Seat {at + 1}")
    expect tab.texts(css(".averages td:not(:first-child)")).size == 12 * 4
    expect is_within_margins(tab, ".averages th, .averages td, .averages td *")
  })
}

test "however many lists and seats there are, the whole result is printed, at a readable size"
    with test_tabs {
  set_time_limit(3m)
  play(() => {
    (lists, seats) = each((1, 3), (3, 3), (4, 5), (5, 5), (9, 100), (41, 100))
    var contest = contest_with(lists, seats)
    for at, list in contest_with(lists, seats).lists {
      contest.lists[at] = list_of(
        "{list.association} {"Hospital staff ".repeat(6)}",
        "WWWWWWWW{at.zero_pad(2)}",
        List
          .filled_by(if at == 0 { seats } else { 1 }, place => "Candidate {at}.{place}")
          .map(it => it[..]),
      )
    }

    tab = result_of([ballot_for(0, []), ballot_for(Size(lists - 1), [])], contest)
    print(tab)
    expect tab.texts(css(".averages th:not(:first-child)"))
      == contest.lists.map(it => Text(it.short_name))
    expect tab.texts(css(".averages .list-tag")).size == seats
    rows = tab.texts(css(".averages td:first-child"))
    expect tab.texts(css(".averages td:not(:first-child)")).size == lists * Set.of(rows).size
    expect is_within_margins(tab, "main th, main td, main td *, main dd, main li")
    expect not tab.overflows_horizontally(css(".data-table, main th, main td"))
    expect tab.bounding_boxes(css(".averages td > *")).all(box => box.height >= 12)
  })
}

test "on a wide screen, three lists' columns of averages are equally wide" with test_tabs {
  play(() => {
    tab = result_of(six_ballots())
    tab.resize(1_200, 900)
    [_, first, second, third] = tab.bounding_boxes(css(".averages th")) else panic("four columns")
    expect (first.width - second.width).abs() < 1 and (first.width - third.width).abs() < 1
    expect not tab.overflows_horizontally(css(".averages"))
  })
}
