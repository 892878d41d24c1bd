# Turns at the Front

A team time trial that's won before the start. You write the rotation plan for six riders, and then watch hills and crosswinds reveal who was asked to do too much.

For each stretch of road, choose a formation, the order, each rider's turn on the front and how hard the leader rides. Press **Start the race**, and the team is on its own. You get a time, and a strip chart of where each rider recovered, cracked or lost the wheel. Drag along the chart to see any moment again, and then change the plan. There are four courses, each with three medals. Your plans and best times stay in the browser, and **Share plan** copies a link for a friend to beat.

It's written in Stet, whose pages are experimental. It has been tried only in Chromium.

    stet run --watch                  # serves the page
    stet prove --thorough             # proves the claims
    stet test --thorough --scripts    # runs the tests, of which the page's need Chromium
    stet release                      # writes the site to site/dist

## The rules that it keeps

**Shelter depends on actual position and wind direction.** Each rider trails a wake along the wind that's felt on the bike, and shelter is worked out every second from where all six are.
- Proved: there's no shelter without somebody upwind. Mirroring the wind mirrors a wake. When the air comes straight down the road at under 235 km/h, a rider up to 3 m directly ahead spares at least 33% of the drag.
- Only tested: the rest of the wake's shape, the wind that's felt, and that the race passes in the right positions.

**A rider is dropped only when keeping up demands more power than they have left.**
- Proved: in any race, whoever is dropped gave all the power that they had left in that second, and still went slower than the leader. The need that's worked out for the radio is always more than they had. What's left is their threshold plus their whole reserve, up to their sprint. A follower who is behind their spot goes slower than the pace only while giving all of that. Every watt over the threshold comes out of the reserve.
- Only tested: the physics that says how much power a speed takes, that the race hands each rider the right gap and charges their legs for the power that they gave, that nobody is dropped within 10 m of their spot, the size of the need, and that a dropped rider can rejoin.

**A follower who is over 10 m behind their spot, flat out and still losing ground is never shown as in the line.**
- Proved: no second of any race ends with such a rider in the line.
- Only tested: measuring how far a rider is behind their spot, and that the chart, the radio and the road show who is out of the line.

**The time is always the fourth finisher's.**
- Proved: a race's time is one of its six finishing times, with at least four riders home by then and at most three before it.
- Only tested: reading each finishing time from where the rider was.

**The rotation never loses or duplicates a rider.**
- Proved: at all times, each of the six is either in the line or dropped, exactly once, and the line has a leader.
- Only tested: that turns come in the planned order, and last the planned time.

The proofs say nothing of a race that panics or never ends, so tests also ride random plans over random roads. All that the page shows, draws, saves and shares is only tested, as is the fact that each gold can be won.

## What was decided here

- A plan also has an **effort** for each stretch, as a share of the leader's own threshold.
- A rider **cracks** when their reserve is empty. They go to the back, and miss their turns until a quarter of it has returned.
- A turn of nothing means that the rider **sits on**. If no worker is fit to lead, those sitting on take turns of 20 seconds. If everyone in the line has cracked, they take turns anyway.
- A follower **loses the wheel**, or is dropped, at the first second when they're more than 10 m behind their spot, and in that second gave all the power that they had left and still went slower than the leader. Nobody loses it at any other time. The spots of those behind move up a place at once, so one lost wheel can bring another in the same second. The chart, the radio and the road show it from that second, and on the road the rider carries the chart's ▼ until they rejoin.
- The radio gives what the rider **had**, which is all that they could give in that second, and what keeping up **needed**. That's the power to hold the leader's speed, on the rider's own slope and in their own wind and shelter. If they had that much but were going too slowly, as after a summit, it's the power that would have got them up to the leader's speed in that second. A need beyond the rider's sprint is put in words, with no figure.
- A dropped rider rides on at their threshold, and **rejoins** when they're less than 3 m behind the last place in the line. For one who lost a wheel near the front, that can be the very next second. The team never waits.
- Nobody crashes or brakes for corners. Riders steer round each other, but may overlap for a moment.
- The race is worked out in whole numbers, with no luck in it, so a plan always gives the same time. Times are shown rounded up to a tenth.

## The code

In site/src, rules/ has the race and its claims, and knows nothing of the page. Start at race.stet and riding.stet. state/ has the plan, the replay and what's saved, picture/ draws on the canvases, and views/ has the markup.

The page uses Stet's look, tabs, dialogs, toasts, tooltips, icons, sortable list, data table and undo. It leaves out widgets/shortcuts, since it has no shortcuts beyond its controls' own keys.
