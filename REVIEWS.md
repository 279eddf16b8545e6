# Reviews

Of the bugs below, only the first review's fourth is still open, in which one test's break on two platforms
is split in two. The other six have been fixed, and a retired machine is now "no longer reported".

## 9 January 2027, at dc89a50

I drove the built page in Chromium with files of my own. I tried some 20 odd CSV files, drawn fleets with
one bad machine, the same rows in another order, nightly platforms, and lone failures in the carpet's
corners, on a phone too. On 40 drawn files, Best 1 to 5 matched trying every choice, with the box on and
off. A million rows opened in 4 s, and 550,000 rows of 10,000 flaky tests in 7 s. Nothing panicked.

Below, builds are named 1 to 200, a day apart from 1 January 2026, and every row takes 60 seconds. Where
nothing else is said, a test passes attempt 1 of each build on each machine. "The box" is "Only what's
still going on".

### Bugs, worst first

**1. A machine that's still failing is called mended if the last build skips its test.**

- Input: machines elm and oak, and tests a and b1 to b100. On elm, a fails attempt 1 and passes attempt 2
  in every odd build. On oak, each bN does that once, in build 2N. Then add build 201, in which a is
  skipped on both machines and the other tests pass.
- Right: elm is "One machine · not mended", and with the box on saves 1 h 40 min. The page says just that
  without build 201, and also if a passes in build 201. SPEC.md never treats a skip as a pass, and here a
  skip counts for more than a pass does.
- Seen: elm is just "One machine", so it's over. With the box on, Repairs says "Nothing that's still going
  on was behind these reruns", though elm is behind 100 of the 200, the last in build 199.
- It needs no skip if tests are shared out among machines. I drew 20 files of 400 builds, with each of 200
  tests on one of 4 machines at random. One test failed half of its runs on one machine, right to the end,
  and the others 3 runs in 1,000 anywhere. In 9 of the 20, that machine's trouble was given as over.

**2. One unbroken trouble on a machine becomes many repairs, and most of it is put down to the test.**

- Input: test a, on elm and oak. On elm it fails attempts 1 and 2 in all 200 builds. On oak it fails
  attempt 1 and passes attempt 2 in builds 30, 60, and so on to 180.
- Right: one finding and one repair for elm, not mended, behind about 200 reruns. Elm failed 400 of 400
  runs and oak 6 of 206, and README.md blames a machine whose runs of one test "fail far more often than
  the other machines' do". Without oak's six failures the page gives that one repair, of 3 h 20 min.
- Seen: seven findings for elm, each "not mended", of 8 to 17 days, with three weeks between them in which
  elm never passed. The other 133 reruns go to "a · Unreliable", which is given as over. With the box on,
  Best 3 is elm, elm and elm, and saves 35 min of 3 h 26 min, or 17%.
- If oak fails in every 20th build instead, elm's trouble is dated "1 Jan – 8 Jan", and is behind 8 reruns.

**3. The order of the rows changes the findings, and so do another platform's rows.**

- Input: test a, on elm, oak and ash. On elm it fails attempt 1 of every build. On oak it fails attempt 1
  and passes attempt 2 in builds 195 and 198. Write all of elm's rows, then oak's, then ash's. Then write
  the same rows with ash's before oak's.
- Right: the same answer from both files, since they hold the same results.
- Seen: the first has a finding "a · Unreliable · not mended", and Best 1 saves 100%. The second has no
  such finding, a is a "Lone failure", and Best 1 saves 0%.
- Put the first file's rows on platform py3, and the answer is the first. Now put rows above them in which
  a always passes on py2, on elm and ash, and py3 gets the second answer. README.md says that a platform's
  machines are compared "just as if the file had no other".
- Reversing the rows changed the findings or the saving in 11 of 30 drawn files with a bad machine.

**4. One test's break on two platforms is split in two, and half of it is joined to another test's.**

- Input: on linux, a fails attempts 1 and 2 in builds 191 to 200, and b does so in 195 and 196 only. On
  win, a has rows only in every fifth build, and fails attempts 1 and 2 in 195 and 200. There's no b on win.
- Right: a is one finding and one repair, on linux and win, and b is another, which is mended. On win, a
  failed in just those of its builds in which it failed on linux, and README.md says "One fault is one
  finding and one repair, however many platforms it hits". If b always passes, the page does join them.
  This isn't the ticket's exception, since both turns were seen.
- Seen: "a", on linux, and "a and b", on linux and win, both "Broken · not mended". So with the box on,
  volunteers are sent to b, which has passed since build 197, and repairing a takes two ticks.

### For the owner to decide

I saw each of these, and README.md allows them, but they could hurt.

- **A machine can stay "not mended" for good.** Elm fails a in builds 31 to 60, and then elm is retired,
  or a is deleted while elm passes b for 140 builds. With the box on, elm is still the best repair.
- **One pass after a long break ends a flaky spell.** A test fails and then passes in every third build
  from 51, is broken in 190 to 199, and passes in 200. With the box on, nothing is "still going on".
- **A fault that's over hides the worth of one that isn't.** Test a is broken from 101 to the end, and b
  in 90 to 189. With the box on, a is "Behind 100 reruns" but saves 11 min, or 6%.
- **Builds that start at the same time go in order of name.** With bare dates and hashes for names, the
  day's builds c771 (failed), e02b (failed) and 1b44 (passed) raise the alarm for a test that was mended.
  In the same way e771 (passed), c02b (failed) and 1b44 (failed) raise none. There's no warning, and
  README.md doesn't say how ties go.
- **A test that always fails on two machines of five** is "Unreliable", and neither machine is named.
- **"A better one may exist" shows only for the chosen Best.** With 40 tests that each fail 1 build in 10,
  over 3,000 builds, the search gives up on Best 4 and 5. Their percentages show without it under Best 3.

## 9 January 2027, again, at b0e1bea

I looked where the review above didn't, with the built page in Chromium: changes of rate, the Test panel,
the table, the cursors and the zoom. In some 5,000 random clicks, drags, keys, searches and changes of
file, nothing panicked, and the table's counts and the time between the cursors matched my own. In 9,840
drawn histories, no break was cut in two, began late or was mended without a pass. With up to a million
rows, 20,000 tests or 15,000 machines, no click that I timed took a second. I also tried long names, and
dates from the year 1 to 9999.

Below, builds are numbered from 1 and begin on 1 January 2026, on one machine, and every row takes 60
seconds. A test "flakes" if it fails attempt 1 and passes attempt 2, and otherwise it passes attempt 1.

### Bugs, worst first

**1. A sixfold change in a test's failure rate is missed, so a flaky test is called healthy, or a
repaired one "not mended".**

- Input: 5,000 builds, an hour apart. Test a flakes in every 64th build up to 4,800, and then in every 10th.
- Right: healthy, and then "Unreliable · not mended" from about build 4,800. SPEC.md says that the page
  "finds where each test's failure rate changed". It went from 75 of 4,875 runs, which README.md calls
  healthy, to 20 of 220. The page does find it if the early flakes are in every 80th build.
- Seen: one healthy period, no finding, and 95 lone failures. With the box on, Repairs says "Nothing that's
  still going on was behind these reruns". With the cursors round the last 200 builds, the table has a as
  "healthy", with a failure rate of 9%.
- The other way round: a flakes in every 10th build up to 1,000, and then in every 60th. That's healthy for
  the last 4,000 builds, but the page has one period, "Unreliable · not mended", and offers it with the box on.
- README.md says that statistics can be wrong, but this isn't bad luck. Every 7th build for 1,000 builds,
  and then every 2nd for 1,000, is one period too. I drew 40 tests of 2,000 builds for each of three changes
  halfway, in the chance of a flake. From 3% to 10% was one period in 35 of them, from 15% to 40% in 35,
  and from 1.5% to 10% in 14.

**2. A test with a steady failure rate is usually told that its rate changed, if that rate is about 12%.**

- Input: 40 tests over 2,000 builds, each of which flakes at random in 12% of them, from first to last.
- Right: one unreliable period each, but for a rare mistake. At 5% and at 25%, all 40 get just that.
- Seen: the Test panel says "Its rate changed around build …" for 35 of the 40, and for 27 over 900 builds.
  So it sends volunteers to builds in which nothing happened.

**3. The Test panel's table of machines vanishes once a test has broken three times.**

- Input: 200 builds, a day apart, each on both elm and oak. On both, a fails attempts 1 and 2 in builds 40
  to 49, 80 to 89 and 120 to 129. In a window 1,400 pixels wide, click a's name.
- Right: below its seven periods, the table of its passes and failures on each machine, as there is with
  one break, or in a window 900 wide. Nothing else on the page gives those counts.
- Seen: the table is 0 pixels high, and scrolling the panel to its end shows none of it. It's the same at
  1,920 and 2,560 wide. Even in the sample it's cut short for sync/conflicts and three other tests.

### For the owner to decide

I saw each of these, and README.md allows them, but they could hurt. Builds are a day apart, and there are
200 unless it says otherwise.

- **An open break can be named after a test that's mended.** Tests t0 to t29 fail both attempts of build
  50, and only t29 goes on failing. The alarm says "1 test still broken", and leads to "t0 and 29 more ·
  Broken · not mended". Neither that finding nor Repairs says which one it is.
- **Tests that always fail together aren't grouped if it's rare.** Six tests all flake in every 60th of
  1,200 builds. Findings is empty, and Repairs says "0 repairs would have saved 0 s" of the 2 h.
- **A break that's first seen after skips is a second repair.** Test a fails both attempts of every build
  from 50, on linux and win. Before that it passed on linux, and was skipped on win. That's two findings,
  and each "Saves nothing alone", though they failed in the very same attempts.
- **A sideways scroll on the carpet can close the file.** At the carpet's left end, I sent a wheel event of
  300 pixels left and 100 down, and then clicked. Chromium went back a page, and Forward gave the sample.
  It doesn't happen if the scroll is exactly level. I had no real trackpad to try.
