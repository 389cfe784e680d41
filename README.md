# Was It Charged Twice

A web page for showing a merchant how one order became two charges. It steps through a checkout's messages among the shop, the gateway and the bank, with each party's records in its own column. It runs in the browser with no server. It's written in Stet, whose pages are experimental, and has been tried only in Chromium.

    stet run    # serves it at http://127.0.0.1:8080
    stet prove --thorough && stet test --thorough --scripts

## Open questions for the owner

Both are about the warning in *Case details* that saving removes built steps.

- **Should it show when just the total is changed, if that removes a step?** The ticket asks for it whenever a step would be removed, and also says that it doesn't show for a new total. Those clash only when the new total starts or stops matching a changed cart's, so that another request is refused or another payment refunded. It shows then, so that nothing goes without a word.
- **Which steps count as built?** The page counts those that a replay takes: each one up to the last before an end that wouldn't have happened by itself. So an ordinary delivery counts if a chosen step follows it, since it sets that step's timing. A step is removed if it can't be taken at its point, even if its message arrives later by itself. A loss or a decline isn't, if it still befalls the message with that name.

## Using it

1. **Build the exchange.** Open one of seven examples, or a new exchange. At any step, choose what happens next: deliver or lose a message, time out, decline the card, click Pay again, change the cart or let the merchant refund a payment. The rest plays out with nothing more going wrong. *Case details* sets the total and how the shop behaved. Whenever saving would remove a built step, it says so first, and Undo brings the step back. It refuses a shop with which a built step, a loss or a decline would come after step 150.
2. **Step through it,** with the buttons, the slider or the arrow keys. The eye beside a party hides, in the columns and the diagram, what that party can't see.
3. **Rewind to the first disagreement, and change the shop:** its idempotency keys, what it does after a timeout, how it treats old news, and whether it refunds an extra payment. Each choice shows how it would end.
4. **Read both outcomes** as numbered points, and copy or print them. *Copy link* gives an address that holds the whole case.

## The rules, and what's proved

These are proved for every order of deliveries, losses, timeouts and clicks, and for every step of a replay.

- **Requests with the same key create at most one charge.** The gateway answers a repeat with the first charge, refuses it if the amount differs, and records which it did. A request with a new key, or with none, creates exactly one.
  - A shop with one key for the whole order never has its customer charged twice.
  - A shop with one key for each click opens at most one charge for each click, so there are never more payments than clicks.
  - Every retry, after a timeout or after a lookup that finds nothing, is for the total that the cart had at its click. So is any charge that it opens.
- **A party knows only its own actions and the messages that reach it.** Given the same records and the same message, it ends up with the same records and sends the same messages, whatever the others know.
  - The network alters no message and makes none up. A lost message changes nobody's records.
  - Nobody records a charge as paid, declined or refunded unless that's what the bank did, and the shop never has a result before the gateway does.
  - Each message that arrives is acted on, and any answer to it is sent. A refusal that reaches the shop is recorded as one.
  - News changes only the shop's record of the charge that it's about, and none of its other charges. That covers all that the shop does in the step where a reply or a notification arrives.
  - A shop that keeps final results moves only forward, whatever older news arrives.
- **A timeout never counts as proof of failure.** It changes nobody's record of a charge, and can't make the shop call its order declined or unpaid.
  - If the shop calls its order declined, no money has been taken, no charge is pending, and no request on its way can open one. That lasts until another click, or until the shop lets old news overwrite the decline.
  - The shop tries again just when its behavior says to, with that behavior's key. It stops after four requests for a click, or while its records show the order as paid, or a try for that click as declined, refunding or refunded. If old news overwrites that record, it can try again.
  - The shop counts a click's result as known only when it has heard how every try for that click ended.
- **The bank gives back only a payment that it took, at most once, and never the last one that it holds.**
  - It gives back only what the shop asked for. A shop with "Do nothing" asks to refund only the charges that the merchant has chosen, so without the merchant nothing is given back.
  - The merchant can refund a charge just when the shop has it and another as paid, and has asked to refund neither. That step sends the next refund request, for that charge. It moves no money, and changes nobody's record of a charge.
  - A shop with "Refund it" starts a refund by itself just when news leaves it with two payments that it hasn't asked to refund. It keeps the one for the order's total, or the lower number if both or neither are. That's proved of news in a notification, and only tested of news in a reply.
  - A refund's timeout changes nobody's record of a charge. When the gateway times out, it sends the credit again.
  - When the shop times out on a refund, it asks again, unless it waits for news, has the charge as refunded or has run out of tries. It sends at most four requests for a charge. That it uses all four is only tested.
  - A refund's messages are named after a refund request, such as R1, and a charge's own messages never are.
- A replay starts from the case's total and the changed shop.
- Every exchange comes to an end, with nothing in flight or awaited, and nothing pending or refunding at the gateway.
- At each end that a replay is given, it plays out until nothing is in flight or awaited, and what it plays next only adds steps. Finding the ends, and which steps come before each, is only tested.
- When a replay's customer waits before a click, every message plays out except the *held* ones, which really came after that click. No timeout is added. Finding those clicks and the held messages is only tested.
- The verdict is "Charged twice" when the bank has taken two payments and given nothing back. **A refund never hides that:** the verdict still says how often the customer was charged, and adds the first ending that fits. It's red just when the bank holds several payments. It's a plain "Charged once" just when the bank took one, for the order's total, and the shop has it as paid.
- A disagreement that's reported is a real difference, and the rewind finds the first step at which one is reported. Leaving out declined and refunded charges, a second charge or one for the wrong total always counts. So does any difference that's left at the end.
- Each column is made from its own party's records alone.
- Nothing but an edit, Undo or Redo writes to the browser's storage. That each of them stores the right case is only tested.

The proofs stop at plain values, and say nothing of a call that panics. The rest is only tested:

- Which differences in the middle of an exchange are excused as lag, and which disagreement is named when there are several.
- That a replay plays its built steps in order, waits just where the customer did, plays up to each end as if the case stopped there and keeps its losses and declines, and that the page offers every move that can happen. Generated exchanges check these.
- That *Case details* warns just when saving would remove a built step.
- That a replay doesn't make up for a merchant's step that it skipped, and that a shop with "Refund it" is never offered one.
- The shop's word for an order that's still open (waiting, unknown or pending), the other verdicts' wording, the sums of money taken and given back, and every sentence and label.
- All that's drawn, including what the eye hides, and undo, saving and links. Page tests read these back and compare them with answers worked out by hand.
- That every point of both outcomes prints in full, on Letter and A4. site/test/print.py prints them to PDF and reads them back, and needs Python 3.10 or later and Chromium.

No rule relies on a check at run time. A case from a link or from storage is checked against the limits on its total, title and length as it's read.

## What the brief left open

The owner has settled all of these.

- **A disagreement** is two records of a charge that differ, when no awaited reply is on its way to set them right. One party always hears first, so ordinary lag doesn't count. A second charge for the order counts too, and so does one for the wrong total, until it's refunded.
- **A change applies from step 1,** and not from the step that was rewound to, since a key helps only if the first request has it.
- **A replay matches messages by name.** If the reply to A2, the second try after the first click, was lost, it's lost again whether A2 is now a retry or a lookup. A step with nothing to act on is skipped, but a loss or a decline still happens if its message turns up later. A message that the original never had at that point waits until the steps that were built before the next end have all played, or until a click that the customer waited to make.
- **What came after the end comes after the end in a replay too.** An end is any point where, as it happened, nothing was in flight or awaited.
  - Up to each end, a replay plays just as it would if the case stopped there. It takes the steps up to the last one that wouldn't have happened by itself, which are the *built* ones, and then plays out by itself, timeouts included. Later steps hold back none of its messages, and lose none.
  - It then goes on with the later steps, and skips any that it can't take. So adding a step after the end never changes a replay's earlier steps.
  - The previews, both outcomes and a shop that's corrected in *Case details* all follow this rule.
  - **Its limit is that any step built before an end, and not only a click, can delay a changed shop's messages and make it look worse.** Even a timeout that comes one step sooner than it would by itself can do that.
- **A customer who waited for the shop waits in a replay too.** That's each click after the first, with or without a changed cart, that came while none of the shop's requests or lookups was "waiting", as it happened.
  - Just before that click, the replay delivers the messages in flight, oldest first, and those that they cause, until only held ones are left. Losses and declines apply as they do at a replay's end, and no timeout is added.
  - A message is held if, as it happened, any step between that click and the next end, built or not, delivers, declines or loses one of the same name. So a slow message stays slow.
  - The previews, both outcomes and a shop that's corrected in *Case details* all follow this rule.
  - **Its limit is that a case has no clock.** A customer who waited is taken to wait for any number of new messages, but never for a timeout. One who clicked while the shop was waiting is taken to wait for none, so a shop that needs more messages can still look worse there.
- **A change to the shop doesn't change the card.** A request gets the same answer from the bank in both versions. One that opens a charge only after the change is declined if the bank had nothing but declines for its click, and is paid otherwise.
- **The shop has no setting that calls a timeout a failure.** It says "outcome unknown". It can still retry without a key, which is how most of the examples go wrong.
- **A shop that has heard of a decline can still be in doubt.** The page then names each request to charge that it has no result for, in the order sent, and at the end each charge that it has as declined, by number. Both come from the shop's own records.
- **Old news can overwrite a decline.** A shop that believes whatever came last can then retry, with no key or a new one, and charge a card after it has shown the order as declined. That's a fault that the page is there to show.
- **A shop calls its order paid on a charge for an old total.** It says "$64.00, order paid" on hearing of a $49.00 charge, even once its request for $64.00 has been refused. The verdict and the disagreement point that out.
- **A key never expires, and a repeat of a declined charge is declined too.** So a shop with one key for the order can't try a declined card again.
- The bank knows a repeated debit by the charge's number, so the gateway's own retries are safe. Amounts are in dollars.
- A shop sends at most four requests for a click, and sends nothing more for it once it believes that the order is paid, or hears that one of the click's tries was declined. An exchange can have six clicks, and can be edited up to step 150.
- The eye leaves the side panel alone. The panel tells every step and the outcome, as the engineer's own notes.
- **Undo and Redo act only on edits to the case that's open.** An edit is a built step, a change saved in *Case details*, or a change to the shop. Opening an example, a new exchange or a link isn't one, and neither is Back or Forward. After any of those has brought up another case, there's nothing to undo or redo, so they never take another case out of the browser's history.
- Each tab keeps its case in its address, and Back returns to the one that was open before an example or a link. The bare address opens the case that was last edited in that browser. Undoing or redoing an edit counts as editing, and opening a case or stepping through it doesn't. Just that one case is remembered, so any other survives only as a link or in the browser's history.

## Refunds

A shop's fourth behavior is what it does when it hears of an extra payment: "Do nothing" or "Refund it". A link or a saved case that doesn't say has "Do nothing".

- **The shop asks** in the step where news leaves it with two charges recorded as paid, neither of which it has asked to refund. It keeps the one for the order's total, or the lower number if both or neither are, and asks for the other back in full. Refund requests are R1, R2 and so on, in the order sent. Each names its charge, and has no key.
- **The gateway** marks the charge "refunding" and sends the bank a credit, which it sends again if it times out. The bank can't decline: it gives the money back, marks it "refunded" and answers. The gateway then marks it "refunded", replies to the request that started the refund, and notifies. Any later request for that refund is recorded as a repeat, and answered at once with the charge's state. A refund frees no key.
- **When a refund request times out,** a shop that waits for news sends nothing. The others ask again, up to four requests for a charge, unless they have it as refunded.
- **A shop that keeps final results moves only forward:** pending, paid, refunding, refunded. The other believes whatever came last, but old news never makes it ask for the same refund again.
- **In a disagreement,** a refunded charge no longer counts as a second charge or a wrong total. A refunding one does.
- **A replay names a refund's messages after refund requests,** so it never takes one for a charge's message. A waiting refund request doesn't count in deciding whether the customer waited.
- **Once the bank has given something back, the verdict gains the first ending that fits:** ", partly refunded" if the bank still holds several payments; ", refunded, wrong total" if the one that it holds isn't for the order's total; ", refunded, shop unsure" if the shop's record of any payment is missing or differs from the gateway's; and otherwise ", refunded". The first is red, and the others have the color of doubt. The outcome says how much was given back, and names the charges that the shop has as refunded and then its other refunds, by number.

What must always hold of a refund is under [The rules, and what's proved](#the-rules-and-whats-proved). The ticket left these open, and the owner has settled them:

- **A timeout goes by the shop's record as it stands.** If old news has overwritten "refunded" while the request is still waiting, its timeout makes the shop ask again. The gateway takes that as a repeat.
- **Only a charge recorded as paid makes the order paid.** If old news turns the kept one back to pending, the order is pending again. The shop still sends nothing more for a click whose charge it has as refunding or refunded.
- **A late debit for a refunded charge gets its first answer,** "paid", which the gateway passes over. Only the answer to a credit ends a refund.
- **The gateway's timeout on a refund, and its notifying again of one, are named after the refund request too.** So a replay with no refund skips them.
- When nothing is left to answer them, requests to charge and lookups time out before refund requests.
- The bank's sums stay red after a refund, since it did take several payments. The gateway's count is red only while there's a second charge that isn't declined or refunded.

## Refunds by hand

"Merchant refunds ch_2" is a step under *What happens next?*, whatever the shop's behavior.

- **The merchant chooses** any charge that the shop has as paid and hasn't asked to refund, as long as the shop has another such charge to keep.
- **The shop sends its next refund request in that step.** The step moves no money, and changes nobody's record of a charge. From there it's like any other refund, so even a shop with "Do nothing" asks again after a timeout, unless it waits for news.
- **A replay knows the charge by the request that opened it,** and not by its number.
- **Its limit is that a replay skips the step if it can't be taken at that point, and doesn't make up for it later.** So a shop that hears of the payment later, or whose charge is opened by another try, can end as "Charged twice" where the merchant would really have refunded it. The refund requests that are sent are still counted from R1, and a loss that was built for R1 befalls whichever has that name, unless that one has already arrived.

**The merchant can't refund the only payment that the shop has left,** and the owner has settled that. The bank never gives back the last payment that it holds, and the shop acts only on what it knows, so the step isn't offered then, and a replay skips it.

- That's so even if the bank holds a second payment that the shop hasn't heard of, or one whose refund request was lost. The shop can't tell that from there being none.
- A shop with "Refund it" never has two to choose from, since it asks as soon as it hears of the second. So it's never offered the step.

## The code

| In site/src | What it has |
|-|-|
| rules/ | The three parties, the network (world.stet), replays and disagreements, with their claims. promises.stet has the rules that follow from those, and ending.stet the proof that an exchange ends |
| words/ | Plain functions that turn records and steps into sentences. The verdict's claims and the columns' are here |
| desk.stet, keeping.stet, commands.stet | The page's state, where it's saved, and its shortcuts |
| views/ | The views, each with its own style sheet |

proofs/found has the proofs that took a long search. `stet prove` keeps it up to date, so commit what it changes.

It uses Stet's look, icons, tabs, menus, dialogs, toasts, tooltips, shortcuts and extra/undo. It leaves out these parts:

- extra/data_table, since a party's records are a short list with nothing to sort or search.
- extra/sortable, since most orders of steps are impossible, and the page offers only what can happen next.
- extra/diff_view, since a merchant reads each outcome as a story of its own, and not as edits to the other.
- extra/panes, since the columns have to stay above their lines in the diagram.
