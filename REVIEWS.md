# Reviews

## 2027-01-08, at c94e8bb

### Bugs

Both were seen in Chromium, in a browser with nothing saved.

**1. A double click on Change the plan changes the saved plan, without a word.**
- Input: at 1280 by 800, on Harbor Loop, press Start the race and then Finish. Double-click the middle of Change the plan.
- Right answer: the plan opens as it was ridden, as it does after one click. The player touched none of its controls.
- What it did: Dario's turn on Quayside went from 30 s to "Sits on", and was saved. The next ride took 11:16.5, and not 11:14.3. Three quarters of the way along the button, his turn became 70 s. Undo brings it back if the player notices before a reload. It also happens at 1920 by 1080, and with 120 ms between the clicks.

**2. On a tall phone or a tablet, a double tap on Start the race skips much of the race.**
- Input: at 412 by 915, on Harbor Loop, tap or click the middle of Start the race twice, 120 ms apart.
- Right answer: the race plays from 0:00, as it does after the same double click at 390 by 800 or 1280 by 800. Watching it unfold is the game, and the player didn't ask to skip.
- What it did: the replay stood paused at 5:01, with the chart drawn that far. Near the button's right end it was at 10:15 of 11:14.3. It also happens at 768 by 1024 (4:14) and 820 by 1100 (4:19). Nothing saved is harmed.

### For the owner to decide

**Should a team that has given up a wait still ease, even for a fifth rider?** The ticket says that the leader then "gives the stretch's full effort". README.md decides that the team still eases for everyone in the line, so as not to lose its fourth rider. But it also eases for a fifth, whom the clock doesn't need. On Col du Loup, with the starting plan and All six on Wolf's Jaw, it gives up on Finn at 12:35, and then eases 210 s for Dario. Of 4,000 random plans, 450 eased after giving up, and 261 of those with five or more in the line. The last two columns are from a changed copy of the program. Either would loosen the rule that the line never shrinks, and neither changes the times in the ticket's cases 1, 3 and 5, the three that were tried.

| The starting plan, with | Today | Easing for just four | Never easing |
|-|-|-|-|
| All six on Wolf's Jaw (Col du Loup) | 17:50.2 | 17:05.5 | 17:08.0 |
| Five on Mill Lane (The Polders) | 16:03.6 | 16:03.6 | 16:29.1 |
| Five on Vineyard (The Worlds) | 23:20.3 | 23:20.3 | 23:39.1 |

**Is it all right that riders can overlap for most of a minute?** README.md's sample found 37 s at most. Counting two riders within 1 m along the road and 30 cm across it, 14 of the 4,000 plans passed 12 s. The longest was 53 s, up to 15:33 in `?course=worlds&plan=line-140-D3C9F3A0B8E1-5.line-130-F5A0D1E9B5C0-6.echelon_right-110-B3A6E1C5F7D0-4.echelon_left-135-F7C2D9A7B6E1.stagger_right-140-E0C6D8F4A9B2-6.stagger_right-115-D8B5A0F2E3C6-5.line-125-C5F6A3B0E9D4-6`.

### Tried, with nothing wrong

- **The race.** 4,000 random plans on the four courses, checked at each second until the clock stopped. None panicked, dropped a rider who wasn't flat out and slower than the leader, let a follower ahead of the leader gain, or shrank a line under Keep together. None waited past 60 s with four, gave up with fewer, or had any time but the fourth finisher's. The radio left out no wait, giving up or first easing.
- **The browser's arithmetic.** For 40 of those plans, Chromium gave the same six finishing times, and as many radio entries, as the native build.
- **Links and storage.** Fourteen odd links, five kinds of damaged saved data, full storage, two tabs racing at once, and Reset, a reload and then Best plan.
- **The page.** The ticket's first case, letting go of a drag outside the chart, sorting the results, changing stretch while moving a rider by keyboard, a phone's width, and 300 random steps.
