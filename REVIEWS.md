# Reviews

The bugs in both reviews below have been fixed, and the owner has answered their four questions. README.md says what holds today.

## 2027-01-08, at c94e8bb

### Bugs

Both were seen in Chromium, in a browser with nothing saved.

**1. A double click on Change the plan changes the saved plan, without a word.**
- Input: at 1280 by 800, on Harbor Loop, press Start the race and then Finish. Double-click the middle of Change the plan.
- Right answer: the plan opens as it was ridden, as it does after one click. The player touched none of its controls.
- What it did: Dario's turn on Quayside went from 30 s to "Sits on", and was saved. The next ride took 11:16.5, and not 11:14.3. Three quarters of the way along the button, his turn became 70 s. Undo brings it back if the player notices before a reload. It also happens at 1920 by 1080, and with 120 ms between the clicks.

**2. On a tall phone or a tablet, a double tap on Start the race skips much of the race.**
- Input: at 412 by 915, on Harbor Loop, tap or click the middle of Start the race twice, 120 ms apart.
- Right answer: the race plays from 0:00, as it does after the same double click at 390 by 800 or 1280 by 800. Watching it unfold is the game, and the player didn't ask to skip.
- What it did: the replay stood paused at 5:01, with the chart drawn that far. Near the button's right end it was at 10:15 of 11:14.3. It also happens at 768 by 1024 (4:14) and 820 by 1100 (4:19). Nothing saved is harmed.

### For the owner to decide

**Should a team that has given up a wait still ease, even for a fifth rider?** The ticket says that the leader then "gives the stretch's full effort". README.md decides that the team still eases for everyone in the line, so as not to lose its fourth rider. But it also eases for a fifth, whom the clock doesn't need. On Col du Loup, with the starting plan and All six on Wolf's Jaw, it gives up on Finn at 12:35, and then eases 210 s for Dario. Of 4,000 random plans, 450 eased after giving up, and 261 of those with five or more in the line. The last two columns are from a changed copy of the program. Either would loosen the rule that the line never shrinks, and neither changes the times in the ticket's cases 1, 3 and 5, the three that were tried.

| The starting plan, with | Today | Easing for just four | Never easing |
|-|-|-|-|
| All six on Wolf's Jaw (Col du Loup) | 17:50.2 | 17:05.5 | 17:08.0 |
| Five on Mill Lane (The Polders) | 16:03.6 | 16:03.6 | 16:29.1 |
| Five on Vineyard (The Worlds) | 23:20.3 | 23:20.3 | 23:39.1 |

**Is it all right that riders can overlap for most of a minute?** README.md's sample found 37 s at most. Counting two riders within 1 m along the road and 30 cm across it, 14 of the 4,000 plans passed 12 s. The longest was 53 s, up to 15:33 in `?course=worlds&plan=line-140-D3C9F3A0B8E1-5.line-130-F5A0D1E9B5C0-6.echelon_right-110-B3A6E1C5F7D0-4.echelon_left-135-F7C2D9A7B6E1.stagger_right-140-E0C6D8F4A9B2-6.stagger_right-115-D8B5A0F2E3C6-5.line-125-C5F6A3B0E9D4-6`.

### Tried, with nothing wrong

- **The race.** 4,000 random plans on the four courses, checked at each second until the clock stopped. None panicked, dropped a rider who wasn't flat out and slower than the leader, let a follower ahead of the leader gain, or shrank a line under Keep together. None waited past 60 s with four, gave up with fewer, or had any time but the fourth finisher's. The radio left out no wait, giving up or first easing.
- **The browser's arithmetic.** For 40 of those plans, Chromium gave the same six finishing times, and as many radio entries, as the native build.
- **Links and storage.** Fourteen odd links, five kinds of damaged saved data, full storage, two tabs racing at once, and Reset, a reload and then Best plan.
- **The page.** The ticket's first case, letting go of a drag outside the chart, sorting the results, changing stretch while moving a rider by keyboard, a phone's width, and 300 random steps.

## 2027-01-08, a second review, at 4a73ff9

The code hasn't changed since the review above, so its bugs and questions still stand.

### Bugs

All were seen in Chromium, with touch emulated and nothing saved. No real phone was tried.

**1. On a phone, scrolling the page with a finger that starts on a slider changes the saved plan, without a word.**
- Input: at 390 by 844, on Harbor Loop, put a finger on the Effort slider, a quarter of the way along, and swipe 150 pixels straight up.
- Right answer: the page scrolls and the plan stays as it was, as it does when the swipe starts on a formation's button. The player has to scroll to reach the turns, and that slider spans most of the first screen's width, just where a thumb lands.
- What it did: the page scrolled, and Quayside's effort went from 120% to 80%, and was saved. After a reload the ride took 11:45.3, and not 11:14.3. It also happens at 412 by 915 and 768 by 1024, and on the turns' sliders, where Dario's went from 30 s to 80 s. Undo brings it back if the player notices before a reload. A bare slider in Chromium moves in the same way, but here the move is saved at once.

**2. On a phone, a double tap on Got it, in How to play, changes the saved plan, without a word.**
- Input: at 412 by 915, press How to play, scroll to Got it, and tap its middle twice, 120 ms apart.
- Right answer: the help closes and the plan stays as it was, as it does after one tap.
- What it did: Bastien's turn on Quayside went from 30 s to "Sits on", and was saved. The ride took 11:19.3, and not 11:14.3. After a first ride, it changed the effort or a turn at 375 by 667, 412 by 915, 430 by 932 and 820 by 1180. It's like the first review's bug 1, with another button.

**3. On a phone, scrolling with a finger that starts on the replay's slider skips the race, and can give away the result.**
- Input: at 390 by 844, on Harbor Loop, press Start the race. While it plays, put a finger on the middle of the slider under the clock, and swipe 150 pixels straight up, as if to reach the radio or the chart.
- Right answer: the page scrolls and the race plays on. chart.tests asks just that of a finger that scrolls over the chart.
- What it did: the page scrolled, and the replay jumped from about 0:14 to 5:38, and paused. From the slider's right end it jumped to 11:14.3, and showed "No medal this time". Nothing saved is harmed.

### For the owner to decide

**Should the team car say "Ask for more" when it's Keep together that held the team back?** On Col du Loup, take the starting plan with Five on every stretch. The ride takes 17:43.3, and the car says "The first four all finished with at least 60% of their reserve. Ask for more." Raising the effort to 170% everywhere gives 18:13.9 and the same advice, though the slider goes no higher. The team eased for 852 s of that ride. Choosing Four at 120% gives 16:51.8, but no tip points there.

**Which plan should Share plan send while the last ride is on the screen?** Ride Harbor Loop's starting plan, press Change the plan, and set Quayside's effort to 50%. Then press Your last ride and Share plan. The page shows 11:14.3, but the link has the changed plan, and tells the friend 12:33.5. The toast says only "A link to this plan is on your clipboard."

### Tried, with nothing wrong

- **Extreme plans.** 6,000 plans in a native build, drawn mostly from the limits: efforts of 50% and 170%, everyone sitting on, all turns of 10 s or 90 s, and one stretch's tactics throughout. None panicked, in the race, the radio, the stretches' reports or the advice. Nobody in the line was over 12.1 m behind their spot or ahead of the leader, and no dropped rider got past the leader. The slowest, at 38:12.8, played to its end in Chromium.
- **Editing.** 350 random steps with a real mouse and keys: dragging sliders past their ends, dragging riders, Copy to all, Reset, Undo, changing course and riding. Each Undo matched a plain model, the sliders, order and formation matched what was saved, and each ride's time matched the native build's.
- **Leaving and coming back.** A reload, and Back from one page away and from eight, never put one stretch's sliders into another's plan.
- **The page.** Double presses on a link's Open it and Keep mine at ten sizes, a width of 320, and a phone on its side.
