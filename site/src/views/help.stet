// How to read the page, and the rules that its parties keep.
import widgets/dialog
import widgets/shortcuts
import ../commands { commands }

pub view HelpDialog(on.close) {
  <dialog.Dialog aria-label="How to read it" on.close={on.close()}>
    <div class="help">
      <header>
        <h2>"How to read it"</h2>
        <button on.click={on.close()}>"Close"</button>
      </header>
      <ul>
        <li>
          <b>"A1"</b>
          " is the shop’s first request after the first click on Pay, and "
          <b>"A2"</b>
          " is its next try. A second click starts "
          <b>"B1"</b>
          ". Requests for a refund are "
          <b>"R1"</b> ", "
          <b>"R2"</b>
          " and so on. The gateway names its charges "
          <b>"ch_1"</b> ", "
          <b>"ch_2"</b>
          " and so on."
        </li>
        <li>
          "An arrow starts where its message is sent and ends where it arrives, so a long one is a slow one. Dashed arrows are notifications, and a dot is a message in flight."
        </li>
        <li>
          "An "
          <b>"idempotency key"</b>
          " is a label on a request that lets the gateway recognize a repeat."
        </li>
        <li>
          "A "
          <b>"disagreement"</b>
          " is two records of a charge that differ, with no reply still awaited and coming to set them right. So is a second charge for the order, or one for the wrong total, until it’s refunded."
        </li>
        <li>
          "The merchant can "
          <b>"refund by hand"</b>
          " a charge that the shop has as paid, as long as the shop has another payment to keep."
        </li>
      </ul>
      <h3>"What always holds"</h3>
      <ul>
        <li>
          "Requests with the same key create at most one charge. With another amount, they’re refused."
        </li>
        <li>"A party knows only what it has done and what has reached it."</li>
        <li>"A timeout is never proof of failure."</li>
        <li>"The bank gives a payment back at most once, and never the last one that it holds."</li>
      </ul>
      <h3>"On the keyboard"</h3>
      <shortcuts.Sheet commands={commands}/>
    </div>
  </dialog.Dialog>
}
