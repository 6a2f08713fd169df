import ./drawing { Rank }
import ./rule { Rule }

fn corner(name: Str, pattern: Str, rank: Rank = :any_number) -> Rule {
  Rule { name, pattern, paint: "a. ..", rank }
}

fn conflicts_of(rules: [Rule], scale: Scale = :double) -> List<Conflict> {
  find_all(rules.map(drawn => ExpandedRule.new(drawn, scale)), scale)
}

test "a rule can conflict with its own mirror image" {
  [conflict] = conflicts_of([corner("above", ".a. .o. ...")]) else panic("expected one conflict")
  expect conflict.first.orientation == :as_drawn
  expect conflict.second.orientation == :mirrored_turned_left
  expect (conflict.column, conflict.row) == (0, 0)
  expect Set.of([conflict.example[1], conflict.example[3], conflict.example[4]]).size == 3
}

test "each pair that conflicts is reported once" {
  rules = [
    corner("sides", ".a. ao. ..."),
    corner("tip", "a.. .o. ..."),
    corner("all", "aa. ao. ..."),
  ]
  expect conflicts_of(rules).map(found => (found.first.name, found.second.name))
    == [("sides", "tip")]
}

test "a conflict names the place in a tripled pixel" {
  rules = [
    Rule { name: "fill", pattern: "... .oa ...", paint: "... ..a ..." },
    Rule { name: "keep", pattern: ".a. .o. ...", paint: ".a. ..o ..." },
  ]

  conflict = conflicts_of(rules, :triple)[0]
  expect (conflict.second.name, conflict.column, conflict.row) == ("keep", 2, 1)
}

test "ranks can keep rules apart" {
  keep = Rule { name: "keep", pattern: "aaa aoo ooo", paint: "oa ..", rank: :lower }
  expect conflicts_of([keep, corner("cut", "aaa aoo ooo", :higher)]).is_empty()
  expect conflicts_of([keep, corner("cut", "aaa aoo ooo", each(:lower, :any_number))]).size == 1
}

test "rules that disagree only about a lone pixel don't conflict" {
  sides = corner("sides", "Oa. aoO .OO")
  expect conflicts_of([sides, corner("tip", "a.O .o. O..")]).is_empty()
  expect conflicts_of([sides, corner("tip", "a.O .o. ...")]).size == 1
}

test "conditions that some colors meet are solved" (drawn: [u8; 9], candidates: List<Condition>) {
  colors = map_cells(drawn, color => color % 4)
  conditions = candidates.filter(condition => condition.holds(colors))
  example = renumbered(try solve(conditions))
  expect conditions.all(condition => condition.holds(example))
}

expect solve([:same(0, 1), :same(2, 1), :different(0, 2)]) is none
expect solve([:higher(0), :lower(1), :same(0, 1)]) is none
