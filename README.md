# Was It Charged Twice

This web page helps a support engineer show a merchant how one order became two charges. It steps through a checkout's messages among the shop, the payment gateway and the bank, with each party's records in its own column. It then replays the checkout with a shop that behaves differently, and explains both outcomes. It runs in the browser, with no server.

## How to use it

Run this in the project's folder, and open http://127.0.0.1:8080.

    stet run

### An example

1. Click *Open a case*, and choose "The lost reply". It ends as "Charged twice", in 14 steps.
2. Click *Rewind to the first disagreement*. That is step 5, where the reply to the shop's first request, A1, is lost. The panel says "The gateway has ch_1 as paid, but the shop has never heard of it."
3. Click *Change the shop’s behavior*. Each choice shows how it would end. Choose "One key for each click on Pay". That gives the shop an idempotency key, which is a label that lets the gateway recognize a repeat.
4. Click *Explain both outcomes*. Each outcome has numbered points, under this conclusion:

| As it happened: Charged twice | With a change: Charged once |
|-|-|
| A1 and A2 came from one click on Pay, and neither had a key. So the gateway took them for two payments. The bank took $98.00 for an order of $49.00. The shop has it as paid. | A2 had the same key as A1, so the gateway answered with ch_1 and opened no other charge. The bank took $49.00 for an order of $49.00. The shop has it as paid. |

You can give the merchant the explanation with *Copy as text* or *Print*. *Copy link* gives an address that holds the whole case.

### Your own case

Open "A new exchange", or any of the seven examples. *Case details* sets the title, the total in dollars and how the shop behaved. Move through the steps with the buttons, the slider or the arrow keys, and at any step choose what happens next. You can deliver or lose a message, time out, decline the card, notify again, click Pay again, change the cart or let the merchant refund a payment. The rest plays out with nothing more going wrong.

The eye beside a party hides what that party can't see, in the columns and the diagram. It leaves the side panel alone, since that holds your own notes.

## What is proved, and what is only tested

The compiler proves how keys, messages, timeouts and refunds work, for every order of events and every step of a replay. It also proves that every exchange ends, and the core of the verdict and of the first disagreement. The proofs cover plain values and not what is drawn, and they say nothing of a call that panics. No proved rule relies on a check at run time.

Most of how a replay follows the original is only tested, on generated cases and against a plain model. So is nearly all that the page draws and says, including the sums of money, the eye, Undo and links. Page tests read those back, and compare them with answers that were worked out by hand. A script prints both outcomes on Letter and A4, and checks that every point is there in full.

Each rule below is listed as one or the other. This command checks them all, and needs Chromium and Python 3.10 or later:

    stet prove --thorough && stet test --thorough --scripts

## The rules

A1 and A2 are the shop's first two tries after the first click on Pay, and B1 follows the second click. R1 and R2 are refund requests, in the order sent. The gateway names its charges ch_1, ch_2 and so on.

### Keys and charges

These are proved:

- Requests with the same key create at most one charge. The gateway answers a repeat with the first charge, refuses it if the amount differs, and records which it did. A request with a new key, or with none, creates exactly one charge.
- A key never expires, even after a decline or a refund. So a shop with one key for the whole order never has its customer charged twice, and can't try a declined card again.
- A shop with one key for each click opens at most one charge for each click, so there are never more payments than clicks.
- The bank knows a repeated debit by its charge's number, so the gateway's own retries are safe.

### What each party knows

These are proved:

- A party knows only its own actions and the messages that reach it, whatever the others know. Each column is made from its own party's records alone.
- The network alters no message and makes none up. A lost message changes nobody's records. Each one that arrives is acted on, and any answer to it is sent.
- Nobody records a charge as paid, declined or refunded unless that's what the bank did, and the shop never has a result before the gateway does.
- News changes only the shop's record of the charge that it's about.
- A shop with "Keep a final result" moves only forward, from pending to paid, refunding and refunded.
- The shop calls its order paid just when it has a charge as paid, even one for an old total. If it calls the order declined, no money has been taken, no charge is pending and no request on its way can open one. That lasts until another click, or until old news overwrites the decline.

These are only tested:

- A shop with "Believe whatever came last" lets old news overwrite a result. Its order can go back to pending, and it can retry and charge a card that it had shown as declined. That is a fault that the page is there to show.
- An open order is awaiting a reply, pending or of unknown outcome. A shop that has heard of a decline can still be in doubt. The page then names its unanswered requests to charge, in the order sent, and at the end the charges that it has as declined, by number.

### Timeouts and retries

These are proved:

- A timeout never counts as proof of failure. It changes nobody's record of a charge, and can't make the shop call its order declined or unpaid.
- After a timeout, the shop sends the charge again, asks the gateway first or waits for news, as its behavior says. A lookup that finds nothing leads to a retry, unless it has timed out or the shop has heard of a charge for that click. Every retry has the behavior's key. It's for the total that the cart had at its click, and so is any charge that it opens.
- The shop stops after four requests for a click. It also sends nothing more for a click while it has the order as paid, or one of that click's tries as declined, refunding or refunded.
- On any try of a request to charge or a lookup, the panel is given the first of these reasons for stopping that holds: the shop has a charge as paid; it has the click's result, which means that it has heard how every try ended and has one as declined, refunding or refunded; it has one try as declined; it has one as refunding or refunded; it's out of tries. A refund's result is known just when the shop has that charge as refunded.
- A timeout reads "It has heard the result by another message" just when the shop sends nothing and that's its reason, so never while one of the click's tries is in doubt. The words for the other reasons are only tested.
- When the shop has a click's result, it has every charge that the click opened as declined, refunding or refunded, and no request for that click that's on its way can open another.
- When the gateway times out, it sends the bank its debit or its credit again.
- Every exchange comes to an *end*, which is a point where nothing is in flight or awaited, and the gateway has nothing pending or refunding.

This is only tested:

- Left to itself, the oldest message arrives next. A party times out only when none is left: first the gateway, then the shop on its requests to charge and its lookups, and last the shop on its refund requests.

### Refunds

These are proved:

- The bank gives back only a payment that it took and that the shop asked to refund. It does so at most once, and never for the last payment that it holds.
- On a notification, a shop with "Refund it" asks for a refund just when the news leaves it with two payments that it hasn't asked to refund. It keeps the one for the order's total, or the lower number if both or neither are. Old news never starts the same refund again.
- A shop with "Do nothing" asks to refund only what the merchant has chosen.
- The merchant can refund a charge just when the shop has it and another as paid, and has asked to refund neither. A payment that the shop hasn't heard of doesn't count, and nor does one whose refund request was lost. That step only sends the next refund request, and moves no money.
- A refund request names its charge, and has no key. The gateway marks the charge "refunding" and sends a credit, which the bank can't decline. When the bank answers the credit, the gateway marks the charge "refunded", replies to the request that started the refund, and notifies the shop. A late debit gets its first answer, which the gateway passes over.
- The gateway records any later request for that refund as a repeat, and answers at once with the charge's state.
- When a refund request times out, the shop asks again, unless it waits for news, has the charge as refunded just then, or has sent four requests for it. That holds for the merchant's refunds too.
- A refund's messages are named after a refund request, and a charge's own messages never are.

These are only tested:

- A refund is for the whole charge. A shop with "Refund it" does the same on news in a reply, so it's never offered the merchant's step. A shop that asks again uses all four tries if it has to.
- The gateway's timeout on a refund, and its notifying again of one, are named after the refund request too. So a replay with no refund skips them.
- A replay knows the merchant's charge by the request that opened it, and not by its number. It counts refund requests from R1, so a loss that was built for R1 befalls whichever has that name, unless that one has already arrived.

### Disagreements and verdicts

A *disagreement* is two records of a charge that differ, when no awaited reply is on its way to set them right. Ordinary lag doesn't count, since one party always hears first.

These are proved:

- A disagreement that's reported is a real difference, and the rewind finds the first step that has one. Any difference that's left at the end counts. So does a second charge, or one for the wrong total, unless it's declined or refunded.
- The verdict is a plain "Charged once" just when the bank took one payment, for the order's total, and the shop has it as paid. It's "Charged twice" when the bank took two and gave nothing back. It's red just when the bank holds several payments.
- Once money has been given back, the verdict still says how often the customer was charged, and adds the first ending that fits. That is ", partly refunded" if the bank holds several payments, ", refunded, wrong total" if the one that it holds isn't for the order's total, ", refunded, shop unsure" if the shop's record of any payment is missing or differs from the gateway's, and otherwise ", refunded". The last three have the color of doubt.

These are only tested:

- The page excuses just ordinary lag in the middle of an exchange, and names the gravest disagreement when there are several.
- An outcome says how much was taken and given back. It names the charges that the shop has as refunded and then its other refunds, by number.
- The bank's sums stay red after a refund, since it did take several payments. The gateway's count is red only while it has a second charge that isn't declined or refunded.

### Replays

The previews, both outcomes and a correction in *Case details* all come from a replay. The *built* steps are those up to the last one before an end that wouldn't have happened by itself. So an ordinary delivery counts as built if a chosen step follows it before the end.

These are proved:

- A replay starts at step 1, with the case's total and the changed shop, since a key helps only if the first request has it.
- At each end that it's given, a replay plays out until nothing is in flight or awaited, and what it plays next only adds steps.
- When its customer waits before a click, every message that isn't *held* plays out, and no timeout is added.

These are only tested:

- A replay finds each end of the original. Up to there it takes the built steps in order, and then plays out by itself, just as it would if the case stopped there. So a step that's added after an end never changes the earlier ones.
- It matches messages by name. If the reply to A2 was lost, it's lost again whether A2 is now a retry or a lookup. A step with nothing to act on is skipped, but a loss or a decline still happens if its message turns up later.
- A message that the original never had at that point waits until the built steps before the next end have played, or until the customer waits.
- The customer waits before each later click that originally came while the shop awaited no reply, other than about a refund. Messages then arrive oldest first, with their losses and declines. One is held if, as it happened, a message of its name was delivered, declined or lost between that click and the next end.
- A change to the shop doesn't change the card, so a request gets the same answer from the bank in both versions. One that opens a charge only after the change is declined if the bank had nothing but declines for its click, and is paid otherwise.

### Editing and keeping a case

An *edit* is a built step, a change that's saved in *Case details*, or a change to the shop.

This is proved:

- Nothing but an edit, Undo or Redo writes to the browser's storage.

These are only tested:

- The page offers every move that can happen next.
- *Case details* warns just when saving would remove a built step, even if only the total is new. A step is removed if it can't be taken at its point, but a loss or a decline that happens later isn't. Undo brings the step back.
- Undo and Redo act only on edits to the case that's open. Once an example, a new exchange, a link, Back or Forward has brought up another case, there's nothing to undo or redo.
- Each tab keeps its case in its address, and Back returns to the one that was open before an example or a link. The bare address opens the case that was last edited in that browser, counting Undo and Redo.
- A case from a link or from storage is checked against the limits on its total, title and length as it's read. If it doesn't say what the shop does about an extra payment, the shop has "Do nothing".

## Limits

- An exchange can have six clicks, and can be edited up to step 150. *Case details* refuses a shop with which a built step, a loss or a decline would come after that.
- Any step that's built before an end can delay a changed shop's messages, and make that shop look worse. Even a timeout that comes one step early can do that.
- A case has no clock. A customer who waited is taken to wait for any number of new messages, but never for a timeout. One who clicked while the shop was waiting is taken to wait for none, so a shop that needs more messages can look worse there.
- A replay skips the merchant's refund if it can't be taken at that point, and doesn't make up for it later. So it can end as "Charged twice" where the merchant would really have refunded. Neither outcome says that the refund was skipped.
- A point that happens in only one outcome has no filled number if a step in the other reads the same.
- With three or more payments, the reason explains only the first two.
- The eye shows a receiver when a message was sent, though it couldn't know that.
- The notice of a damaged link stays up until it's closed, even once a good link has opened.
- The browser remembers just one case, so any other survives only as a link or in its history.
- The page has been tried only in Chromium, and Stet's pages are experimental.

## The code

| In site/src | What it has |
|-|-|
| rules/ | These are the three parties, the network (world.stet), playing a script (run.stet), replays and disagreements, with their claims. promises.stet and run_promises.stet have what follows from those, and ending.stet proves that an exchange ends. |
| words/ | These plain functions turn records and steps into sentences. The verdict's claims and the columns' are here. |
| desk.stet, keeping.stet, commands.stet | These have the page's state, where it's saved, and its shortcuts. |
| views/ | These are the views and their style sheets. |
| *.tests | Those at the top open the page, and each tries one part of it. The others are beside the code that they test. |
| fixtures/ | This has what the tests share: scripts, cases, generated exchanges, the models of a replay and of a tab, and the helpers that read a run or the page. |

`stet prove` keeps the proofs that took a long search in proofs/found, so commit what it changes there.

The page uses Stet's look, icons, tabs, menus, dialogs, toasts, tooltips, shortcuts and extra/undo. It leaves out these parts:

- extra/data_table isn't used, since a party's records are a short list with nothing to sort or search.
- extra/sortable isn't used, since most orders of steps are impossible, and the page offers only what can happen next.
- extra/diff_view isn't used, since a merchant reads each outcome as a story of its own, and not as edits to the other.
- extra/panes isn't used, since the columns have to stay above their lines in the diagram.
