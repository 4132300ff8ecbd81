// The list of animals.
import ../../src/animals
import ./layout { Shell }

view AnimalsScreen() at "/" in Shell {
  live listed = await Server.animals.list()

  <title>"Animals"</title>
  <h1>"Animals"</h1>
  <ul class="list">
    for animal in @listed { <li>{animal.profile.name}</li> }
  </ul>
}
