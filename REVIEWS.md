# Reviews

## 2027-01-08, of 29395f8 (after Take a bow)

**No bug found.** The points under "For the owner to decide" were all seen, but each could be meant.

### What was tried

- **The band:** all 24 steps from each starting beat at six tempos, each step after each other one, a missed step at every place, stray stomps, sudden changes of tempo, rushes, unsteady dancers, and an odd last stomp before a bow.
- **The built page, on a test clock:** 120 random dances with late timers, most with a bow. Their bottles were uncorked, then taken over (some after Stop), and the new bottles uncorked too. Also 3,600 stomps and a bow, and four dances with no bow, which gave the same stomps, pitched notes and links as the build from before bows.
- **The cellar:** a full one, a tenth Keep, storage that fails and then recovers, saved text that's cut short, and two tabs.
- **Chromium in real time, with real keys, clicks and touches:** five screen sizes, a bow in a hold, a double click on Uncork, J from each Tab stop, a pasted link, and leaving in a replay and coming back.

Nobody listened to it, and no real phone or other browser was tried.

### For the owner to decide

The first four can lose a bottle. Beats are 400 ms apart, and times count from the first stomp.

1. **Should an early stamp on a replay's chord cost a bottle?** Dance the waltz to the F at 15.6 s, bow at 15.7 s, and finish nine more dances. Uncork the first, and stamp at 16.7 s, 100 ms before its chord. That counts as a takeover, so a near copy is bottled and the original is pushed out. With any other bottle uncorked, it's still the oldest unkept one that goes. A stomp in the last bar of Show me fills a bottle too.
2. **Is it acceptable that a tab from before Uncork wipes the cellar's music?** With nine bottles, one of them kept, one dance on that old page left all nine with no music and none kept.
3. **And that two tabs can lose a bottle?** When both finished a dance at the same moment, only one was saved, three times out of three. At 5 ms apart or more both were saved, unless the later tab's script was blocked for all of the time between.
4. **Should the page say when it can't read the cellar?** With the last five characters of the saved text cut off, the shelf is empty and gives no warning, and the next dance starts a new cellar. The storage also gains a `cellar.unread` entry, which the page doesn't offer back. No way was found for a player to cause the damage.
5. **Should the bow be visible on a phone?** The label comes up on the chord. Half a second later, it hides all but the tops of the heads at 390 × 664, and everyone at 844 × 340. At 1280 × 720 the bow is in plain view.
6. **Should a bottle have the stamp on its last chord?** After the bow in point 1, an F at 16.7 s is in the replay, but one at 16.75 s or 16.8 s isn't. So a friend won't hear a well-timed stamp.
7. **Does "within 5 ms" cover a key that a busy page hears of late?** The replay goes by when the key was pressed, so it's earlier than what the dancer heard. Dance FJJ fourteen times, and then F at 16.8 s, 16.933 s and 17.066 s, with the last key heard 30 ms late. That stomp's beat sounds at 17.096 s in the dance, and at 17.066 s in the replay. A bow in a hold that's heard 50 ms late moves its chord by 30 ms in the same way. The timer was prompt, so the limit that README.md gave for busy pages didn't cover this.
8. **Should three quick stomps set the tempo of the ending?** Dance as in point 7, and bow at 17.366 s. The last bar goes at 451 beats a minute, and a waltz that kept to 150 for 17 seconds is labeled "Runaway", "From 150 to 451 beats a minute".
9. **How closely should the band follow a rush in a step with rests?** At 1% a beat, it's at most 15 ms off FJJ, but 77 ms off F..F.F. A dancer who starts that step at 900 ms a beat and rushes by 2% a beat gets no band at all, though FJJ gets one.

### What's called proved

Each of these five slips was planted in a copy, and `stet prove` passed with all of them in. README.md called the opposite proved, or could be read that way, and the next commit corrects it.

- A stumble never reaches its closing chord.
- A dance with no bow ends on the bow's chord.
- The ear drops its guesses after a minute, which leaves the band with nothing to play or hold.
- Picking up a bottle lets it go and shelves it again.
- Keeping a gift throws out the newest bottle, if that isn't kept.

## 2027-01-08, of 5b40199 (a second look at the same code)

**No bug found.** Point 11 comes closest, and is a bug if "within 5 ms" is measured from what the dancer heard. The nine points above are still open, so the new ones are numbered from 10.

### What was tried

- **All the controls together, on a test clock:** 86 random visits that mixed dances, bows, Show me, Uncork, Stop, Keep and links, 32 of them with freezes and a stopped audio clock. Nothing panicked, and no kept bottle was lost. In 315 replays of their bottles, every stomp and pitched note was within 5 ms of one in the dance.
- **The real audio clock:** nine waltzes compared with their replays, 38 gifts uncorked on a fresh visit, and five minutes of a replay in a hidden tab, in which two of 1,314 stomps were late, by 48 and 80 ms.
- **The browser:** Back to a cached page and waking a frozen tab, each after the cellar had changed elsewhere. A killed browser, and one with no storage, no clipboard or no Web Audio. Seventeen window sizes, a pen, a long press, and J after a click on a disabled button or a toast.
- **Links:** 5,798 ways to cut one short, or to change, drop or add a character. All were refused.
- **The band:** two missed steps in a row in all 24 steps, slowing down, going past 500 beats a minute, changing to one foot, uneven beats, 15 other rhythms, and each lesson after each other one. Also a dance of 12,000 stomps, which didn't slow the page, and two fast, loud dances, which didn't clip.

Nobody listened to it, and no real phone, sound card or other browser was tried.

### For the owner to decide

10. **May a browser's crash lose a kept bottle?** Finish three short dances, keep the third, and kill Chromium 10 or 30 seconds later. When it's opened again, the cellar has only the first, and the page says nothing. After 70 seconds all three survived. README.md doesn't name this gap.
11. **Does "within 5 ms" cover a live stomp on a real audio clock?** Dance FJJ fourteen times on an idle page, and uncork it. In each of five tries, from 5 to 21 of the 42 stomps sounded more than 5 ms from where they had in the dance, measured against the band. The worst was 16 ms, while the band's notes agreed within 1 ms. The replay is the one that's true to the keys, and point 7 needed a busy page, which this doesn't. The test of a clock that moves in steps has it do so only for the replay. With steps of 10.7 ms in the dance too, the notes differ by 11 ms, counted from the first stomp. Separately, one of the 38 gifts had a stomp 11 ms early, which didn't happen again.
12. **Should a waltz that lingers on its heavy foot stay a waltz?** Dance FJJ with gaps of 470, 365 and 365 ms, which averages 150 beats a minute. The whole band plays a kalamatianos, and the label says "13 bars in seven", at about 350 beats a minute. Gaps of 480, 400 and 320 ms get seven too. The band does know a step like these, F..J.J.
13. **Should a gift be so easy to put down?** While its label is up, the line under the vat says "Stomp a steady beat". One F puts the gift away, and no control on the page brings it back. A link that's pasted during a replay gives way to that replay's label when it ends. The gift stays in the address, so a reload shows it again, and someone who then dances and sends their address bar sends the gift, and not their own dance.
14. **How small a screen matters?** Upright at 320 × 454, Take a bow is below the screen's edge while the line under the vat wraps, and the pads jump 26 pixels when it stops wrapping. At 640 × 280, a label that's opened during a replay pushes Stop out of sight. At 320 × 180, which is a small laptop at 400% zoom, most of the light pad is off the side. From 320 × 568 upright and 667 × 331 sideways, the pads, the bow and the label's controls were all in view.
