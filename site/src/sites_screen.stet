// The committee's list of observing sites.
import ../../src/sites
import ./layout { Layout }

view SitesScreen() at "/" in Layout {
  live listed = await Server.sites.list()

  <title>"Sites"</title>
  <h1>"Sites"</h1>
  <ul class="list">
    for site in @listed { <li>{site.details.name}</li> }
  </ul>
}
