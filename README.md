# Turns at the Front

A team time trial that's won before the start. You write the rotation plan for six riders, and then watch hills and crosswinds reveal who was asked to do too much.

For each stretch of road, choose a formation, the order, each rider's turn on the front, how hard the leader rides and how many riders to keep together. Press **Start the race**, and the team is on its own. You get a time, and a strip chart of where each rider recovered, cracked or lost the wheel. Drag along the chart to see any moment again, and then change the plan. There are four courses, each with three medals. Your plans and best times stay in the browser, and **Share plan** copies a link for a friend to beat. While a ride is on the screen, that's the plan that was ridden, and otherwise it's the one that you're writing.

It's written in Stet, whose pages are experimental. It has been tried only in Chromium.

    stet run --watch                  # serves the page
    stet prove --thorough             # proves the claims
    stet test --thorough --scripts    # runs the tests, of which the page's need Chromium
    stet release                      # writes the site to site/dist

## Keep together

Each stretch has a **Keep together** choice of Off, Four, Five or All six. With Off, which is the default, the leader rides the planned effort whoever falls behind. Otherwise each second is judged as it begins, once its stretch, order and leader are settled.

- The team **waits** while the line has fewer riders than the chosen number, unless it has given up. The leader's planned effort becomes 50%, and turns go on as usual.
- It **gives up** a wait that has already lasted 60 seconds or more, if the line is still short but has at least four riders, since the clock needs that many. From that second to the end of the stretch, the planned effort is the stretch's own, and the team doesn't wait again. A dropped rider who catches up still rejoins. The next stretch is judged afresh, and a new wait there has its own 60 seconds.
- A follower in the line can **hold** a speed if, flat out in their own conditions, they would match it in that second, or would still end the second level with or ahead of their spot.
- The leader rides at the greatest speed, up to what the planned effort gives, that enough followers can hold to keep the chosen number, counting the leader. While the line is short, that's all of them, even after giving up. If it's less than the planned effort gives, the team **eases**. The leader pays only for that speed, and brakes if need be.
- Everyone else follows, cracks, loses the wheel and rejoins as usual, so under Four, two riders can still be used up.

The radio tells of a wait in its first second, and one that runs on into the next stretch is one wait. It tells of giving up in that second, which isn't one of waiting. It tells of easing the first time for each rider under each stretch's tactics, and names the follower who set the speed, or in a tie the one furthest back in the line. The leader's bar on the chart is blue in those seconds, and the road's picture says so. After a ride, each stretch's plan says who was already dropped when the team reached it, and how long it eased and waited there before the clock stopped. A second of both counts there as waiting. If the team gave up a wait there before the clock stopped, it says that too.

If the first four all finish with over 30% of their reserve, the team car says to ask for more. But if the team eased and waited for 60 seconds or more in all, on the stretches ridden with Five or All six, it gives that total and suggests keeping fewer together.

In a link, a stretch ends in `-4`, `-5` or `-6`, or has no ending for Off. Any other ending is damaged.

## Stray presses

**A finger that scrolls only scrolls.** On a slider or the chart, a finger does nothing until it's lifted, which is a tap, or has gone over 16 pixels sideways, and further that way than up or down, which is a slide. If the page scrolls first, or the finger goes that far up or down, it does nothing at all. Nor does one that lands while the page is still gliding. A finger on a rider's handle drags the rider, and doesn't scroll.

**A double press does what one does, if the first puts something else under the pointer.** A click or tap is the second half of a double if it begins within half a second of the first one's end, and within 24 pixels of it. It's then ignored, though it can still scroll. Quick presses on a control that stays put all count, as on Undo, or on the button that is Play and then Pause. Keys always count.

Both rules are only tested, with an emulated finger and on no real phone. The tests' browser never glides, so that part was tried by hand.

## The rules that it keeps

What's proved holds for every second of any race. A rider's **spot** is where the formation puts them behind the leader, and **flat out** means giving all the power that they have left. These gaps are shared by all the rules:

- The proofs are about the race as it's worked out. All that the page shows, draws, saves and shares is only tested, including the radio, the chart and the road.
- It's only tested that the team follows the right stretch's tactics, and that turns come in the planned order and last the planned time. The proofs about spots, Keep together and giving up take the stretch and the order as given.
- The formula for the power that a speed takes, against the air, the slope and the tires, is only tested. The proofs about power use that same formula.
- The proofs say nothing of a race that stops with a panic. Overflow, and that the plan fits the road, are checked as it runs, and it's only tested that those checks never fail.

**Shelter depends on actual position and wind direction.** Each rider trails a wake along the wind that's felt on the bike.
- Proved: each rider has the slope and the wind of the stretch that they're on. Their shelter comes from where all six were as the second began, and from that wind plus their own speed. There's none unless somebody is under 12 m upwind and under 85 cm to one side, and it's never less than the best wake that they're in. Mirroring the wind mirrors a wake. When the air comes straight down the road, at under 235 km/h, a rider up to 3 m directly ahead gives at least 33% shelter.
- Only tested: that shelter then cuts a rider's drag by that share, how strong a wake is elsewhere, as in a crosswind, what a second wake adds, and how riders move across the road.

**Riders pay for their speed, and get the speed that they pay for.**
- Proved: everyone starts at a walk, with a full reserve. Nobody gives more than they have left, which is their threshold plus their whole reserve, up to their sprint. Every watt over the threshold comes out of their own reserve. Their speed is what that power buys in their own conditions, to within a watt and a millimeter a second, and they move just that far. The exceptions are that a rider who isn't pedaling may brake, and that nobody goes slower than a walk.
- Only tested: how fast a reserve refills, and when a cracked rider has recovered.

**A rider is dropped only when keeping up demands more power than they have left.**
- Proved: whoever is dropped was flat out, still went slower than the leader, and ended the second more than 10 m behind their spot. Matching the leader's speed in that second would have taken more power than they had left, on their own slope and in their own wind and shelter. That counts the power to speed up.
- Only tested: that a dropped rider rides on at their threshold, and rejoins on catching up.

**A follower who is over 10 m behind their spot, flat out and still losing ground is never shown as in the line.**
- Proved: no second ends with such a rider in the line, measuring from where they and the leader really are. A rider counts as dropped exactly when they're out of the line.

**Under Keep together, the line never ends a second with fewer riders than the chosen number, or than it began with if that was fewer.**
- Proved: all of that, even after the team has given up a wait.
- Only tested: that a wait gets riders back.

**The leader never eases more than Keep together requires.**
- Proved: enough followers can always hold the leader's speed. The leader gives the planned effort, or all that they have left if that's less, unless too few followers could hold that. Then they ride the greatest speed that enough can hold, so with Off they never ease. Just those seconds count as easing, and each is put down to a follower who can hold that speed and no more.
- Only tested: which follower that is in a tie.

**No wait goes on past 60 seconds while the line has four riders or more, and the team never gives up with fewer than four.**
- Proved: the team waits, at a planned effort of 50%, just when the line is short and it hasn't given up on that stretch. It gives up just when it has waited 60 seconds or more, and the line is still short but has at least four. From then until the next stretch it never waits, and always has at least four in the line.
- Only tested: that this rule changes no ride in which no wait is given up.

**A follower who is ahead of the leader never gains on the leader.**
- Proved: a rider in the line who begins a second ahead of that second's leader is no further ahead when it ends. Nobody brakes sharply to below the leader's speed, either: a follower who goes slower than the leader is flat out, or has slowed by at most 20 cm/s more in that second than the leader did.
- Only tested: that one who has to brake goes at exactly the leader's speed, that nobody else is held to it, and that they then drift back into the line.

**The radio tells what really happened.**
- Proved: each of its incidents happened at that second and place, to that rider or with that leader. It has every wheel that a rider lost before their finish, with the power that they really had. The need that it gives is more than that, and a watt less wouldn't have kept them up. That need is either enough to keep up for that second, or just what holds the leader's speed.
- Only tested: which of those two needs it gives, that it leaves out no crack, recovery, return, wait or giving up, and that it tells of just the first easing.

**The time is always the fourth finisher's.**
- Proved: each of the six has one finish, which is the first millisecond at which they're at or over the line, going steadily within each second. The race's time is one of those, and is the first millisecond at which at least four riders are home. The results have each rider once, with their own time, fastest first.

**The rotation never loses or duplicates a rider.**
- Proved: each of the six is always either in the line or dropped, exactly once, and the line has a leader. Nobody ever rides on another's strength or reserve.

**Every race ends.**
- Proved: working out a race never goes on forever, for any road or plan.

The tests ride random plans over the real courses and over random roads, and hold whole races against plain models of the air, the legs, the turns and Keep together. They also show that each gold can be won.

## What was decided here

- A plan also has an **effort** for each stretch, as a share of the leader's own threshold.
- A rider **cracks** when their reserve is empty. They go to the back, and miss their turns until a quarter of it has returned.
- A rider is **on the front** from the second that their turn begins, wherever they are. Those ahead of them drift back.
- A follower in the line who begins a second ahead of that second's leader rides it no faster than the leader does. They **brake** as hard as that takes, and no harder. That holds for any lead at all, whether it came from catching a slow line, swinging off or a new stretch's order. It doesn't touch one who would go slower than the leader anyway, one who is level or behind, or a dropped rider. So a fast arrival can still pass the leader, and brakes in the next second.
- A turn of nothing means that the rider **sits on**. If no worker is fit to lead, those sitting on take turns of 20 seconds. If everyone in the line has cracked, they take turns anyway.
- A follower **loses the wheel**, or is dropped, at the first second when they're more than 10 m behind their spot, and in that second gave all the power that they had left and still went slower than the leader. Nobody loses it at any other time. The 10 m are measured from the rider's own spot, even if they're back in the line a second later. The spots of those behind move up a place at once, so one lost wheel can bring another in the same second. The chart, the radio and the road show it from that second, and on the road the rider carries the chart's ▼ until they rejoin.
- The radio gives what the rider **had**, which is all that they could give in that second, and what keeping up **needed**. That's the power to hold the leader's speed, on the rider's own slope and in their own wind and shelter as that second began. If they had that much but were going too slowly, as after a summit, it's the least power that would have had them at the leader's speed in that second. It's never more than that. A need beyond the rider's sprint is put in words, with no figure.
- A dropped rider rides on at their threshold, and **rejoins** when they're less than 3 m behind the last place in the line. For one who lost a wheel near the front, that can be the very next second. The team waits for a dropped rider only under Keep together.
- A team that has **given up** a wait still eases for the riders that it has, so its leader gives the stretch's full effort only when they can all hold that speed. Otherwise the line could shrink under Keep together, and lose the fourth rider whom it had just waited for.
- A wait that has run on from the last stretch can be given up in a stretch's first second. That holds for the whole of the new stretch, whose plan then says that the team gave up, though it never waited there.
- The radio tells of giving up even if the leader is over the line, so long as the clock is running. It says nothing once the leader is home and the clock has stopped.
- The radio tells of **easing** even in a second of waiting, when the road's picture says only that the team is waiting. A stretch's seconds of easing and waiting are the whole ones before the clock stopped. They're for the course's last ride, whatever has been planned since, and don't outlast a reload or a ride on another course.
- Nobody goes slower than a **walk**, which is a meter a second, however steep the road.
- Nobody crashes or brakes for corners. Riders steer round each other, but overlap where the road has no lane to spare, which can last about a minute. One may be off the edge briefly where a lane narrows.
- The race is worked out in whole numbers, with no luck in it, so a plan always gives the same time. Times are shown rounded up to a tenth.
- A ride counts toward **your best** as soon as it starts, though its time isn't shown until it's finished or left. A saved best keeps its time and medal when the rules change, so **Best plan** may no longer ride in that time.
- The **replay** ends when the clock stops, so picking a later incident on the radio shows the finish.
- Each course has its own **Undo**, which doesn't outlast a reload, or a change to that course's plan in another tab.

## The code

In site/src, rules/ has the race and its claims, and knows nothing of the page. Start at race.stet and riding.stet, and see leading.stet for waiting and easing. rulebook.stet says what each second is proved to keep, and rules/proofs/ has the lemmas. state/ has the plan, the replay and what's saved, picture/ draws on the canvases, and views/ has the markup. There, press.stet has the rules for stray presses, and every slider is slider.stet's.

The page uses Stet's look, tabs, dialogs, toasts, tooltips, icons, sortable list, data table and undo. It leaves out widgets/shortcuts, since it has no shortcuts beyond its controls' own keys, and widgets/range_slider, which has two thumbs.
