import calls { CallError }
import ./frame { Frame }
import ./screens/awards
import ./screens/comment_cards
import ./screens/entry_list
import ./screens/judging/screen
import ./screens/setup/setup

view NotFound(error: CallError) at else in Frame {
  <main class="flow narrow">
    <h1>{error.message}</h1>
    <p><a href="/">"Go to the judging table"</a></p>
  </main>
}
