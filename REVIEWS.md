# Reviews

## 2027-01-08, at eee9be4
One bug, in planning time. No wrong plan, wrong refusal or panic was found.

### Tried
- About 14,000 drawn plans, with and without check points and notches, against a separately written
  heat model that tries every second: starts, reheats, flames, temperatures, both cooling times and
  the total. Under 1% differed, by a second or a flame's last decimals, or at a window's very edge.
  No missed start was as much as 0.005 °C inside its window.
- 955 refusals of one-seam jobs, in that model, at each of the first 3,000 seconds and then at every
  500th. None had a start. The search of other orders wasn't checked independently.
- 1,186 jobs with `--flame-step 0`. All match the build from before the option, byte for byte.
- About 9,000 jobs with numbers at the ends of their ranges, and `--trials 0`. Only some with a seam
  a kilometre long took over 15 s. Also a row of 1,000 passes, and 100 seams of five.
- Odd names, quotes, line ends, numbers and flame steps; a table given twice, cut short or through a
  link; the plan piped back in; and a full disk.

### Bug: a small checked joint with an ordinary window takes minutes to plan
This is the README's gusset with three times the passes, and a window of 200 to 250 °C:

```
seam,x1_mm,y1_mm,x2_mm,y2_mm,passes,speed_mm_min,heat_kj_mm,min_c,max_c
chord,-200,0,200,0,3,200,1.0,200,250
chord,-200,0,200,0,6,260,1.6,200,250
post,0,30,0,220,9,260,1.6,200,250
left-brace,-50,40,-180,170,6,260,1.6,200,250
right-brace,50,40,180,170,6,260,1.6,200,250
```

**Right answer:** a plan in seconds, or about a minute at most, which the owner asked of 500 passes
checked every 50 mm. These are 30. README.md, whose times the owner accepted, warns of minutes only
for seams that are metres long or a window that's a fraction of a degree wide.

**What it did:** with `-t 30 --check-every 50` it took 103 s on an idle machine. With other jobs
running, `--check-every 25` took 219 s and `--check-every 10` took 545 s, while a hundred 200 mm seams
of five passes, with the same plate and window and checked every 50 mm, took 30 s. The time does buy a
shorter job: 3:27:28, against 3:40:53 in 10 s with `--trials 100`, and 3:53:15 in 0.4 s with `--trials 0`.
A refusal is slow too: 87 s with the chord from -400 to 400 and `-t 50 --torch 6 --check-every 50`.

### For the owner to decide
These keep the written rules, but could hurt a user. Rows go under the header above.

1. **Steel between check points can be far too hot at the recommended 50 mm.** Take
   `post,25,100,25,0,1,260,1.6,0,200` and `chord,-200,0,200,0,1,260,1.6,0,200`, with
   `-t 12 --check-every 50`. The chord starts with no wait and shows `20.0 to 168.5`, but it's at 315 °C
   where the post ended. Should README.md recommend a closer spacing?
2. **Notches can refuse a job that the torch can weld.** `a,0,0,50,0,1,260,1.5,100,105` with
   `-t 10 --torch 20 --flame-step 30` is "too narrow to hit", though 4 s at 60% gives 102.5 °C. The ticket
   fixes the reheat at 3 s. With `--check-every 50` it "can't be warmed evenly enough", though its two
   check points are equally warm. Should a longer reheat be tried, or the message name the notches?
3. **A reheat has no limit.** `a,0,0,600,0,1,260,1.5,200,250` with `-t 40` is given 4:28:52 of torch, and
   exits with 0. Should that be a warning, or a window that can't be reached?
4. **Ignored columns can hide a mistake.** With a column of 50s headed `check mm`, the gusset gets its
   unchecked plan with no warning. And in an extra column of remarks, a bare ditto mark (`"`) ending two
   rows in turn is read as one quoted cell, as CSV has it, so the second row's seam is left out of the
   plan. Should the program name the columns that it ignores, or refuse a cell with a line break?

## 2027-01-08, second review, at 2c235eb
Two bugs: minutes of planning for a job with one seam, and an arc time that's a second too long. No
start outside a window or panic was seen. The first review's bug and questions are still open.

### Tried
- The search of other orders, which the first review left out. 3,582 drawn jobs of up to six passes
  were compared with all their orders, each forced by giving every row one name. So this goes by the
  program's own temperatures. None of the 821 refusals had an order that works, and each left as few
  passes unwelded as any order. Each of the 2,761 plans came out the same when its order was forced.
  92% were the shortest possible, and the worst took 2.3 times as long.
- 4,408 jobs on 2 to 25 mm plate of three metals: mirrored, turned, moved, split into a row for each
  pass, with `--efficiency` in place of less heat, and with `check_mm` in place of the option. Only a
  move by decimals changed an answer (bug 2).
- One hard or impossible seam among 10 to 500 good passes, checked and not. Every refusal named that
  seam alone, within 41 s.
- Jobs copied side by side, and long single seams. With other jobs running, 200 seams of ten passes
  took 51 s, 1,000 seams of five took 109 s, and a checked row of 1,000 passes took 46 s.
- Names that look alike, other separators and encodings, short rows, a slow pipe, closed streams and
  repeated options.

Rows below go under the header in the first review.

### Bug 1: a checked job with one seam takes minutes, though it has only one order
**Input:** `butt,0,0,500,0,36,260,1.6,150,200` with `-t 40 --torch 10 --check-every 50`. That's an
ordinary butt weld in thick plate, at the spacing that README.md recommends.

**Right answer:** its plan in about a second. A seam's passes keep their order, so there's no other
order to try. README.md warns of minutes only for seams that are metres long or a window that's a
fraction of a degree wide. This one is half a metre long, and its window is 50 °C wide.

**What it did:** it took 225 s on an idle machine. `--trials 0` prints the same plan, to the byte, in
1.1 s. So unlike in the first review's slow job, the time buys nothing. With the default torch,
`butt,0,0,500,0,30,260,1.6,100,150` and `-t 30 --check-every 50` took 71 s, against 0.5 s. Five more
one-seam jobs, 400 to 800 mm long and checked every 10 to 50 mm, were stopped at 280 s with other jobs
running. Each takes under 6 s with `--trials 0`.

### Bug 2 (small): decimal coordinates can add a second to an arc
**Input:** `a,126.1,0,256.1,0,1,260,1.5,0,200` with `-t 12`.

**Right answer:** an arc and a total of 0:30, and `cools in` 0:20. The seam is 130 mm long, which takes
exactly 30 s at 260 mm/min, so there's nothing to round up. `a,0,0,130,0,1,260,1.5,0,200` gets those.

**What it did:** it printed 0:31, 0:31 and 0:19. Moving a whole job by (126.1, 1000.3) changed an arc's
time in 412 of the 4,408 jobs, whose lengths and speeds were round numbers. Later starts shift with it,
and the order may: one total changed by 4:43, at `--trials 40`.

### For the owner to decide
5. **A few copies of a joint that can be welded may be refused, and more `--trials` may not help.** Take
   `b1,0,30,100,30,1,260,1.6,190,250` and `a1,0,0,100,0,2,260,1.6,0,250`, with `-t 12 --torch 0`, so that
   b1 needs a1's heat. Add copies under new names, each 1,000 mm further along x. Four joints get a
   plan. Five, with 15 passes in all, are told that a seam "stays too cold", and that more trials may
   find a plan. `--trials 100000` doesn't, yet listing each a before its b gives one at once. Of 44 drawn
   jobs whose plan needs the search, 15 were refused when doubled, and 41 as four copies. README.md
   allows this. Should joints that are far apart be searched one at a time, or the message suggest
   listing the seams in another order?
