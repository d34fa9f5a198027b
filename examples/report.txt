nightly: 27 runs wanted (5 kept, 20 moved, 2 lost), now 15 runs in 4 grids
  Substitutions:
    pixel-4 -> galaxy-s21: 5 of 10 runs
      pixel-4 / 12 / de, en / landscape, portrait
      pixel-4 / 12 / ar / portrait
    pixel-4 -> pixel-7: 5 of 10 runs, 5 merged with what pixel-7 already runs
      pixel-4 / 13 / de, en / landscape, portrait
      pixel-4 / 13 / ar / portrait
    galaxy-s10 -> galaxy-s21: 10 of 10 runs, 5 merged with what galaxy-s21 already runs
  Lost runs:
    galaxy-fold: 2 runs, no phone in the lab qualifies (essential: platform, folds)
      galaxy-fold / 13 / en / landscape, portrait
  No longer tested at all:
    devices: galaxy-fold, galaxy-s10, pixel-4
warning: no phone in the lab states folds
