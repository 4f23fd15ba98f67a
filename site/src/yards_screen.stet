// The first screen, which lists every yard.
import ../../src/yards
import ./layout { Shell }

view YardsScreen() at "/" in Shell {
  live listed = await Server.yards.list()

  <title>"Yards"</title>
  <h1>"Yards"</h1>
  if @listed.is_empty() {
    <p class="empty">"There are no yards yet."</p>
  }
  <ul class="list">
    for yard in @listed {
      <li><div>{yard.details.name}<small>{yard.details.address}</small></div></li>
    }
  </ul>
}
