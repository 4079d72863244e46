// A request that makes no sense is told what's wrong with it.
import server/scenarios
import /src/main { ask, totals, with_server }

with scenarios

test "a request that can't be served is told why" {
  with_server(["--wheelchair-places", "1"], () => {
    expect ask("ride a -1 0 5 1") == "refused a bad_time\n"
    expect ask("ride b 1000000000000001 0 5 1") == "refused b bad_time\n"
    expect ask("ride c 0 -1 5 1") == "refused c no_such_floor\n"
    expect ask("ride d 0 0 21 1") == "refused d no_such_floor\n"
    expect ask("ride e 0 5 5 1") == "refused e same_floor\n"
    expect ask("ride f 0 0 5 0") == "refused f bad_party\n"
    expect ask("ride g 0 0 5 1 2") == "refused g bad_party\n"
    expect ask("ride h 0 0 5 1 -1") == "refused h bad_party\n"
    expect ask("ride i 0 0 5 17") == "refused i party_too_large\n"
    expect ask("ride j 0 0 five 1") == "refused j malformed\n"
    expect ask("ride j 0 0 20 16 16") == "assigned j A 2000\n"
  })
}

test "of several mistakes, the time is named first, then the floors and then the party" {
  with_server([], () => {
    expect ask("ride a -1 99 99 0") == "refused a bad_time\n"
    expect ask("ride b 0 99 99 0") == "refused b no_such_floor\n"
    expect ask("ride c 0 5 5 0") == "refused c same_floor\n"
    expect ask("ride d 0 0 5 17 18") == "refused d bad_party\n"
    expect ask("report") == totals(people: 0, waits: (0, 0), journey: 0, refused: 4)
  })
}
