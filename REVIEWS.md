# Reviews

## 2027-01-09, after refunds by hand (e346260)

### Bug: a merchant's refund that the replay skips still changes the replay's verdict

Adding the refund after the last step can turn the changed shop's "Charged once" into "Charged twice", or into "Charged once, shop unsure". Both inputs were seen in Chromium.

**Input 1**

1. Open "The double click". After step 2, lose request A1, and then let the shop time out on B1. In *Case details*, choose "No key".
2. Under *With a change*, choose "Ask the gateway first". It's "Charged once".
3. Go to the last step of *As it happened*, step 17, and choose "Merchant refunds ch_2".

The changed shop is now "Charged twice", and the bank takes $98.00. Its explanation has no merchant and no refund. The reply to B2 now comes after the payment and overwrites it, and the shop goes on to send A3.

**Input 2, which needs only an example**

1. Open "The double click", and change the shop to "One key for the whole order". It's "Charged once", with no disagreement.
2. At the last step of *As it happened*, step 14, choose "Merchant refunds ch_2".

The changed shop is now "Charged once, shop unsure". It has a first disagreement at step 10, and ends "The shop still has it as pending." Undo brings back "Charged once". "The slow request" does the same with a key for each click or for the order. So does adding "Notify again about ch_2" in place of the refund, though the changed shop has no ch_2.

**The right answer** is the same outcome as before the refund was added. The ticket says that a replay skips the step if it can't be taken. Every step before it is the same as it was, and nobody added a delay. A refund that comes after everything else, and never happens in the replay, can't decide whether the customer was charged twice. As it is, the merchant reads that the right cure would have failed. README.md's "A replay matches messages by name" could account for either answer alone, but not for both from the same steps.

### Gaps for the owner to decide

- **Two of the seven examples end as "Charged twice" with no refund on offer.** In "Notifications out of order", the shop has ch_2 as paid and hasn't asked to refund it, which is all that the ticket requires. But it has ch_1 as pending, so the step appears only after "Notify again about ch_1". In "The lost refund", R1 is lost and the merchant can refund neither charge. README.md's open question covers both.
- **Neither outcome says that a refund was skipped.** Open "The slow request", add "Merchant refunds ch_2" at the end, and change to "Send the charge again". The outcomes read "Charged twice, refunded" and "Charged twice", as if retrying had cost the customer the refund. README.md gives this limit, but the merchant sees only the explanation.
- **Correcting the shop deletes the merchant's step without a word.** Add "Merchant refunds ch_2" to "The lost reply". In *Case details*, save "Refund it", and then save "Do nothing" again. The case is "Charged twice", in 14 steps. Undo brings the step back, until the page is reloaded.
- **Just opening an example replaces the remembered case.** Build a case and close its tab. Open the bare address, look at an example and close that tab. The bare address now opens the example, though README.md says "the case that was last edited".

### What was tried

- 12,000 generated cases, 1,138 of them with a refund by hand, each replayed with all 48 shops. There was no panic, no change to the card's answer and no loss added. A corrected shop always played as its preview did, and a shop with "Refund it" never took the merchant's step. Among 28,000 more, no replay of a case with a refund undid a loss. Every form of sentence and outcome that the first batch gave was read.
- Each refund that an example offers at its end, with every single change to the shop. That found the bug.
- In Chromium: undo, redo, Back, Forward and reload around a refund, the keyboard, the print layout, and a title with markup and emoji. A case of 451 steps, and one with 24 charges of $999,999.99 and 23 refunds, each opened and answered in under half a second, and the second's sums were right.
- In the simulated browser: totals such as `1,234.50`, `$64`, `64,50`, `49.999` and `0`, and arrow keys under a dialog.
- Two slips, planted in a copy, passed `stet prove` and were caught by the tests. In one, a shop with "Refund it" never asks when the news comes in a reply. In the other, a shop gives up on a refund after two requests. README.md called both rules proved.
