import calls { CallError }
import site
import ./frame { Frame }
import ./screens/awards
import ./screens/comment_cards
import ./screens/entry_list
import ./screens/judging/screen
import ./screens/setup/setup

// Show halls often have no network.
const config = site.Config { offline: site.Offline {} }

view NotFound(error: CallError) at else in Frame {
  <main class="flow narrow">
    <h1>{error.message}</h1>
    <p><a href="/">"Go to the judging table"</a></p>
  </main>
}
