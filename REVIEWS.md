# Reviews

## 2027-01-09, after refunds by hand (e346260)

### Bug: a merchant's refund that the replay skips still changes the replay's verdict

Adding the refund after the last step can turn the changed shop's "Charged once" into "Charged twice", or into "Charged once, shop unsure". Both inputs were seen in Chromium.

**Input 1**

1. Open "The double click". After step 2, lose request A1, and then let the shop time out on B1. In *Case details*, choose "No key".
2. Under *With a change*, choose "Ask the gateway first". It's "Charged once".
3. Go to the last step of *As it happened*, step 17, and choose "Merchant refunds ch_2".

The changed shop is now "Charged twice", and the bank takes $98.00. Its explanation has no merchant and no refund. The reply to B2 now comes after the payment and overwrites it, and the shop goes on to send A3.

**Input 2, which needs only an example**

1. Open "The double click", and change the shop to "One key for the whole order". It's "Charged once", with no disagreement.
2. At the last step of *As it happened*, step 14, choose "Merchant refunds ch_2".

The changed shop is now "Charged once, shop unsure". It has a first disagreement at step 10, and ends "The shop still has it as pending." Undo brings back "Charged once". "The slow request" does the same with a key for each click or for the order. So does adding "Notify again about ch_2" in place of the refund, though the changed shop has no ch_2.

**The right answer** is the same outcome as before the refund was added. The ticket says that a replay skips the step if it can't be taken. Every step before it is the same as it was, and nobody added a delay. A refund that comes after everything else, and never happens in the replay, can't decide whether the customer was charged twice. As it is, the merchant reads that the right cure would have failed. README.md's "A replay matches messages by name" could account for either answer alone, but not for both from the same steps.

### Gaps for the owner to decide

- **Two of the seven examples end as "Charged twice" with no refund on offer.** In "Notifications out of order", the shop has ch_2 as paid and hasn't asked to refund it, which is all that the ticket requires. But it has ch_1 as pending, so the step appears only after "Notify again about ch_1". In "The lost refund", R1 is lost and the merchant can refund neither charge. README.md's open question covers both.
- **Neither outcome says that a refund was skipped.** Open "The slow request", add "Merchant refunds ch_2" at the end, and change to "Send the charge again". The outcomes read "Charged twice, refunded" and "Charged twice", as if retrying had cost the customer the refund. README.md gives this limit, but the merchant sees only the explanation.
- **Correcting the shop deletes the merchant's step without a word.** Add "Merchant refunds ch_2" to "The lost reply". In *Case details*, save "Refund it", and then save "Do nothing" again. The case is "Charged twice", in 14 steps. Undo brings the step back, until the page is reloaded.
- **Just opening an example replaces the remembered case.** Build a case and close its tab. Open the bare address, look at an example and close that tab. The bare address now opens the example, though README.md says "the case that was last edited".

### What was tried

- 12,000 generated cases, 1,138 of them with a refund by hand, each replayed with all 48 shops. There was no panic, no change to the card's answer and no loss added. A corrected shop always played as its preview did, and a shop with "Refund it" never took the merchant's step. Among 28,000 more, no replay of a case with a refund undid a loss. Every form of sentence and outcome that the first batch gave was read.
- Each refund that an example offers at its end, with every single change to the shop. That found the bug.
- In Chromium: undo, redo, Back, Forward and reload around a refund, the keyboard, the print layout, and a title with markup and emoji. A case of 451 steps, and one with 24 charges of $999,999.99 and 23 refunds, each opened and answered in under half a second, and the second's sums were right.
- In the simulated browser: totals such as `1,234.50`, `$64`, `64,50`, `49.999` and `0`, and arrow keys under a dialog.
- Two slips, planted in a copy, passed `stet prove` and were caught by the tests. In one, a shop with "Refund it" never asks when the news comes in a reply. In the other, a shop gives up on a refund after two requests. README.md called both rules proved.

## 2027-01-09, a second look at the same code (bc870dd)

This review looked at the browser's history, the printed pages, the filled numbers and the eye. Each bug and gap below was seen in Chromium.

### Bug 1: Undo after Back erases a built case from the browser's history

1. Open "A new exchange", lose request A1, and name it "Ticket 7" in *Case details*.
2. Open "The silent bank", and press the browser's Back. "Ticket 7" is open again.
3. Press Undo, as if to take back the last edit to it. "The silent bank" opens.
4. Reload, and look for "Ticket 7" with Back and Forward.

**The right answer** is that Back or Forward still reaches it, as they do without step 3. README.md says that Back returns to the case that was open before an example, and that a case survives in the browser's history.

**What it did:** the history went from "The lost reply", "Ticket 7", "The silent bank" to "The lost reply", "The silent bank", "The silent bank". The browser's storage doesn't have "Ticket 7" either, so it's gone, with no warning. Redo brings it back, but only before the reload.

### Bug 2: a printed explanation of more than one page can lose its end

Open "The slow request", change the shop to "Refund it", and print *Both outcomes*. These were printed to PDF, upright, with the default margins.

**The right answer** is every numbered point in full, as on the screen, since this is what the merchant is given. Point 13 is "The reply to R1 tells the shop that ch_2 is refunded."

**What it did:** on both Letter and A4, point 13 ends at "ch_2 is", and the rest of page 2 is blank. With "Refund it", "The lost reply" on A4 and "The double click" on Letter lose the same word. With six clicks in a row on a new exchange, and "Refund it", Letter ends partway down point 38, and point 39 is missing. It depends on where the page breaks, so "The silent bank" and "The changed cart" print in full.

### Bug 3, small: a point that happens in only one outcome can have no filled number

Open "Notifications out of order", and add "Customer clicks Pay again" at the end. Change the shop to "Keep a final result", and open *Both outcomes*.

**The right answer** is that point 6 of *With a change* is filled. The page says that "a filled number marks what happens in only one of them". That point is the second click, for which the changed shop sends nothing, and the original sends B1 and charges again.

**What it did:** neither point 6 nor point 7 is filled, as if both clicks were turned away in both outcomes.

### The last review's bug doesn't need a refund

Other steps do it too, so try these on its fix. Each starts from "A new exchange". The added step sends nothing as it happened, where the case stays "Charged once".

- Let the shop time out on A1 at step 2, and decline ch_2 at step 8. "One key for each click on Pay" is "Charged once". Add "Customer clicks Pay again" at the end, and it's "Charged twice". The reply to A2 now comes late and overwrites "paid", so the merchant reads that adding a key would have caused a double charge.
- Lose A1, click Pay again and lose B1. "Ask the gateway first" is "Charged once". Let the shop time out on B1 at step 11, one step sooner than it would by itself, and that's "Charged twice". README.md's rule that a new message waits for the built steps allows this, but its warning that a shop can look worse speaks only of clicks.

### Gaps for the owner to decide

- **Correcting the shop deletes losses and delays too,** and not only the merchant's step. In "The slow request", save "Wait for news" in *Case details*, and then "Ask the gateway first" again. "Charged twice" has become "Charged once". In "The lost refund", save "Do nothing" and then "Refund it", and R1 is no longer lost. Neither the page nor README.md warns of it.
- **The eye shows when a message was sent, which its receiver can't know.** At step 7 of "Notifications out of order", the shop's own view draws the "pending" notification as leaving at step 2, before the "paid" one.
- **The reason explains only two payments.** With a third click in "The double click", "Charged 3 times" is followed by "So the gateway took them for two payments", and the reason doesn't mention C1.
- **"That link is damaged, so its case wasn’t opened" stays up** after a good link has been pasted into the tab and has opened.

### What was tried, and held

- 20,000 generated cases, each with every single change to the shop, as a preview and as a correction. There was no panic, and no change to the card's answer. Saving the same shop again never changed a case.
- 80,000 more replays, against the proved rules on keys, timeouts, declines, the last payment and whose step can change the shop's records.
- 3,000 random clicks and keys in Chromium, with Undo, Back and Forward. The slider, the step, the diagram and the bank's sum always agreed, and each of 50 reloads gave the same outcomes.
- Totals in five locales, blocked storage, an arrow key held down on the shop's choices, shortcuts under the menu, Undo's key in a field, *Copy as text*, dark mode and narrow windows.
