# Turns at the Front

This is a web page for cycling fans, about a team time trial that's won before the start. You write the plan for six riders, who take turns on the front, fighting the wind while the others shelter behind. Then the team rides without your help, and hills and crosswinds reveal who was asked to do too much. You get a time, and a strip chart of where each rider recovered, cracked or lost the wheel ahead. There are four courses, each with three medals to win.

## Ride a race

The page is written in Stet, whose pages are experimental, and has been tried only in Chromium. Run this command, and open the address that it prints.

    stet run --watch

1. The page opens on Harbor Loop, with a plan that has everyone share the work in a single line. Press **Start the race** and then **Finish**. The clock says 11:14.3, which wins no medal.
2. The team car says that the followers had little shelter on Sea Wall, where the wind comes from the left. Press **Change the plan**, pick **Sea Wall**, and choose **Echelon right**, which fans the riders out downwind.
3. Press **Start the race** and **Finish** again. The verdict is "Bronze in 11:00.7", and the radio has only "Finn cracks." at 5.5 km and "Finn loses the wheel." at 5.6 km.

Drag along the chart to see any moment again, and then change the plan to try for silver.

## The rules

### The plan and the clock

A course is made of stretches, each with its own slope and wind. For each stretch, you choose a formation, the riders' order, the length of each one's turn, the leader's effort and how many riders to keep together.

The team's time is always its fourth finisher's. A rider finishes in the first millisecond at which they're at or over the finish line, going steadily within each second, and times are shown rounded up to a tenth. The race is worked out a second at a time, in whole numbers and with no luck, so a plan always gives the same time.

### Power and shelter

Each rider has a **threshold**, which is the power that they can hold all day, and a **reserve** of energy. Every watt over the threshold comes out of the reserve, and riding under it refills the reserve. Nobody gives more than they have left, which is their threshold plus their whole reserve, up to their sprint. Giving all of that is riding **flat out**.

Everyone starts with a full reserve and at a **walk**, which is a meter a second. From then on, a rider goes at the speed that their power buys, on their own slope and in their own wind and shelter. The exceptions are that a rider who isn't pedaling may brake, and that nobody goes slower than a walk, however steep the road.

**Shelter** depends on where the riders really are as each second begins. Each trails a wake along the wind that's felt on the bike, which is the stretch's wind plus their own speed, and being in a wake cuts a rider's drag.

### Turns

A **turn** is a rider's time on the front, as the leader. It counts from the second that it begins, wherever the rider is. The leader rides at the stretch's **effort**, which is a share of their own threshold, and goes to the back when the turn is over.

A rider **cracks** when their reserve is empty. They go to the back, and miss their turns until they have **recovered** a quarter of it. A rider whose turn is nothing **sits on** at the back. If no worker is fit to lead, those sitting on take turns of 20 seconds, and if everyone in the line has cracked, they take turns anyway.

### Following, and losing the wheel

Each follower tries to hold their **spot**, which is where the formation puts them behind the leader. Nobody crashes, or brakes for corners. Riders steer round each other, but overlap where the road has no lane to spare, which can last about a minute. One may be off the edge briefly where a lane narrows.

A follower in the line who begins a second ahead of that second's leader rides it no faster than the leader does, and drifts back. They brake as hard as that takes and no harder, for any lead at all, whether it came from catching a slow line, swinging off or a new stretch's order. This doesn't touch a rider who would go slower anyway, is level or behind, or has been dropped. So a fast arrival can still pass the leader, and brakes in the next second.

A follower **loses the wheel**, or is **dropped**, only when keeping up demands more power than they have left. It happens in the first second in which they're flat out, still go slower than the leader, and end more than 10 m behind their own spot, and at no other time. The spots of those behind move up a place at once, so one lost wheel can bring another in the same second.

A dropped rider rides on at their threshold, and **rejoins** when they're less than 3 m behind the last place in the line. For one who lost a wheel near the front, that can be the very next second.

### Keep together

Each stretch keeps Four, Five or All six together, counting the leader, or has this Off. With Off, which is the default, the leader rides the planned effort whoever falls behind. Otherwise each second is judged as it begins, once its stretch, order and leader are settled. Followers crack, lose the wheel and rejoin as usual, so under Four, two riders can still be used up.

- The team **waits** while the line is short of the chosen number, unless it has given up. The planned effort becomes 50%, and turns go on as usual. A wait that runs on into the next stretch is one wait.
- It **gives up** a wait that has already lasted 60 seconds or more, if the line is still short but has the four riders that the clock needs. From that second to the end of the stretch, it doesn't wait, and the planned effort is the stretch's own. That can be a whole stretch, if the wait ran on into it. The next stretch is judged afresh, and a new wait there has its own 60 seconds.
- It **eases** when too few followers can hold the speed that the planned effort gives. A follower in the line can **hold** a speed if, flat out in their own conditions, they would match it in that second, or would still end the second level with or ahead of their spot. The leader then rides the greatest speed that enough of them can hold, pays only for that, and brakes if need be. While the line is short, that means all of them, even after giving up, so that the team can't lose the fourth rider whom it has just waited for.

### What the page tells you

The **replay** ends when the clock stops, so picking a later incident on the radio shows the finish. The chart, the radio and the road all show a lost wheel from its second, and on the road the rider carries the chart's ▼ until they rejoin. In a second of easing or waiting, the leader's bar on the chart is blue, and the road's picture says which it is. A second of both counts as waiting, except on the radio, which tells of both.

The **radio** tells when a rider cracks, recovers, loses the wheel or rejoins, and when a wait begins or is given up. The second of giving up isn't one of waiting. It tells of easing the first time for each rider under each stretch's tactics, and names the follower who set the speed, or in a tie the one furthest back in the line. It says nothing of a rider who is home, except that it tells of giving up until the leader is home and the clock has stopped. Within a second, giving up comes first, and then each rider's news from Anders to Finn, with a wait as the leader's.

For a lost wheel, the radio gives what the rider **had**, which is all that they could give in that second, and what keeping up **needed**. That's the power to hold the leader's speed, in the rider's own conditions as the second began. If they had that much but were going too slowly, as after a summit, it's the least power that would have had them at the leader's speed in that second, and it's never more than that. A need beyond the rider's sprint is put in words, with no figure.

After a ride, each stretch's plan has a line called **Last ride**. It says who was already dropped when the team reached the stretch. For the whole seconds before the clock stopped, it also says how long the team eased and waited there, and whether it gave up, even if it never waited there. It's about the course's last ride, whatever has been planned since, and doesn't outlast a reload or a ride on another course.

If the first four all finish with over 30% of their reserve, the **team car** says to ask for more. But if the team eased and waited for 60 seconds or more in all, on the stretches ridden with Five or All six, it gives that total and suggests keeping fewer together.

### Saving and sharing

Your plans and best times stay in the browser. A ride counts toward **your best** as soon as it starts, though its time isn't shown until it's finished or left. A saved best keeps its time and medal when the rules change, so **Best plan** may no longer ride in that time. Each course has its own **Undo**, which doesn't outlast a reload, or a change to that course's plan in another tab.

**Share plan** copies a link for a friend to beat. While a ride is on the screen, it has the plan that was ridden, and otherwise the one that you're writing. In a link, a stretch ends in `-4`, `-5` or `-6` for Keep together, or has no ending for Off. Any other ending is damaged.

### Scrolling and double presses

A finger that scrolls only scrolls. On a slider or the chart, a finger does nothing until it's lifted, which is a tap, or has gone over 16 pixels sideways, and further that way than up or down, which is a slide. If the page scrolls first, or the finger goes that far up or down, it does nothing at all. Nor does one that lands while the page is still gliding. A swipe from a rider's handle drags the rider, and doesn't scroll.

A double press does what one does, if the first puts something else under the pointer. A click or tap is the second half of a double if it begins within half a second of the first one's end, and within 24 pixels of it. It's then ignored, though it can still scroll. Quick presses on a control that stays put all count, so a double click on Undo or Pause counts twice. Keys always count.

## What is proved, and what is only tested

The proofs hold for every second of any race, and all share these gaps:

- They're about the race as it's worked out. All that the page shows, draws, saves and shares is only tested.
- They take each second's stretch and order as given. It's only tested that the team follows the right stretch's tactics, and that turns come in the planned order and last the planned time.
- They use the code's own formula for the power that a speed takes, against the air, the slope and the tires. That formula is only tested.
- They say nothing of a race that stops with a panic. Overflow, and that the plan fits the road, are checked as it runs, and it's only tested that those checks never fail.

Each of these is proved, as far as it says. The first seven have the same names in rulebook.stet.

1. **The team starts fresh.** Everyone is in the line, at a walk and with a full reserve.
2. **Riders pay for their speed.** They give no more than they have, and their reserve is charged for it. They get the speed that it buys, to within a watt and a millimeter a second, and move just that far. How fast a reserve refills, and when a cracked rider has recovered, are only tested.
3. **Nobody rides away.** A follower who is ahead of the leader never gains. One who goes slower than the leader is flat out, or has slowed by at most 20 cm/s more in that second than the leader did. It's only tested that one who brakes goes at exactly the leader's speed, that nobody else is held to it, and that they drift back into the line.
4. **A rider is dropped just when outpaced.** Whoever is dropped meets the rule, and nobody who meets it is left in the line. Keeping up counts the power to speed up. How a dropped rider rides on and rejoins is only tested.
5. **The line keeps its number.** It never ends a second with fewer riders than Keep together asks for, or than it began with if that was fewer, even after giving up.
6. **The team waits and gives up on time.** So no wait goes on past 60 seconds with four in the line, and a team that has given up always has at least four. It's only tested that a wait gets riders back, and that the rule for giving up changes no ride in which no wait is given up.
7. **The leader eases just enough,** and otherwise gives the planned effort, or all that they have if that's less. Just those seconds count as easing, and each is put down to a follower who can hold that speed and no more. Which one that is in a tie is only tested.
8. **Shelter depends on position and wind.** Each rider has the slope and wind of the stretch that they're on, and shelter from where all six are. There's none unless somebody is under 12 m upwind and under 85 cm to one side, and it's never less than the best wake that they're in. Mirroring the wind mirrors a wake. When the air comes straight down the road, at under 235 km/h, a rider up to 3 m directly ahead gives at least 33%. It's only tested that shelter cuts drag by that share, how strong a wake is elsewhere, as in a crosswind, what a second wake adds, and how riders move across the road.
9. **The rotation never loses or duplicates a rider.** Each of the six is always either in the line or dropped, exactly once, and the line has a leader. Nobody rides on another's strength or reserve.
10. **The time is always the fourth finisher's.** Each of the six has one finish, and the race's time is the first at which at least four are home. The results have each rider once, with their own time, fastest first.
11. **The radio tells what really happened,** at that second and place, and to that rider or with that leader. It has every wheel that a rider lost before their finish, with the power that they really had. The need is one of the two in the rules and is more than that, and a watt less wouldn't have kept them up. It's only tested which need it gives, that it leaves out no other incident, that it tells of just the first easing, and what order it keeps.
12. **Every race ends.** Working one out never goes on forever.

The tests ride random plans over the real courses and over random roads, and hold whole races against plain models of the air, the legs, the turns and Keep together. They also show that each gold can be won. Scrolling and double presses are tested with an emulated finger, and on no real phone. The tests' browser never glides, so that part was tried by hand.

## The code

    stet prove --thorough             # proves the claims
    stet test --thorough --scripts    # runs the tests, of which the page's need Chromium
    stet release                      # writes the site to site/dist

The program is in four folders of site/src, and app.stet puts the page together.

- **rules/** works out the race, and knows nothing of the page. Start at race.stet, which rides a whole race, and riding.stet, which rides one second. Waiting and easing are all in leading.stet. Afterward, radio.stet finds the incidents, passage.stet the Last ride, summary.stet the results, advice.stet the team car's tips, and rider_state.stet what the chart colors.
- **state/** has the plan, the replay and what's saved.
- **picture/** draws on the canvases.
- **views/** has the markup. There, press.stet applies the rules in scrolling.stet and double_press.stet, and every slider is slider.stet's.

In rules/, rulebook.stet says what every race is proved to keep, in words that terms.stet defines, and proofs/ has the lemmas. The spec functions and the plain models, such as model.tests and `line_by_the_rules`, repeat the code on purpose. Keep them apart from it, so that one slip can't change both.

A file's tests are beside it, and a few files of tests are named for their subject, such as team_car.tests. The helpers that tests share are in rules/samples.tests and views/steps.tests.

The page uses Stet's look, tabs, dialogs, toasts, tooltips, icons, sortable list, data table and undo. It leaves out widgets/shortcuts, since it has no shortcuts beyond its controls' own keys, and widgets/range_slider, which has two thumbs.
