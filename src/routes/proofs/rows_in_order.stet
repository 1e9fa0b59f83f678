// Why the teams' rows name the right rivals, in the right order.
part of report

proof fn rows_in_order(
  rows: [TeamReport],
  order: List<Int>,
  is_ahead: [List<Bool>],
  teams: [Person],
  lists: [List<Text>],
  outcomes: Outcomes,
  comparison: Comparison,
) {
  require is_permutation(order, range_list(0, teams.size)), rows.size == order.size
  require is_ahead.size == teams.size and every team in 0..teams.size {
    is_ahead[team].size == teams.size and every rival in 0..teams.size {
      is_ahead[team][rival] == leads.is_ahead_of(team, rival, lists, outcomes, comparison)
    }
  }

  require every team in order { 0 <= team < teams.size }
  require every at, team in order {
    rows[at].team == teams[team].name
      and rows[at].clearly_ahead_of == order
        .filter(rival => is_ahead[team].get(rival) == true)
        .map(rival => name_at(teams, rival))
  }

  claim are_leads(rows, teams, lists, outcomes, comparison)
}
