// The designs and inks that the page comes with.
import ./rules/color { Rgb }
import ./rules/design { Design }
import ./rules/grid_text
import ./rules/ink { Ink }
import ./rules/job { Job }

const lighthouse_text: Str = embed "samples/lighthouse.txt"
const pears_text: Str = embed "samples/pears.txt"
const moth_text: Str = embed "samples/moth.txt"

pub table Sample | title: Str            | paper: Rgb | text: Str {
  lighthouse     | "Lighthouse"          | 0xfcf8ee   | lighthouse_text
  pears          | "Pears"               | 0xfcf8ee   | pears_text
  moth           | "Moth, on dark paper" | 0x1f2230   | moth_text
}

pub fn Sample.design(self) -> Design {
  grid_text.read(@text) catch problem { panic("{problem.explain()}") }
}

pub fn first_job() -> Job {
  Job {
    design: Sample.lighthouse.design(),
    paper: Sample.lighthouse.paper,
    inks: [
      Ink { id: 1, name: "Chalk", color: 0xffffff, opacity: 90 },
      Ink { id: 2, name: "Sunflower", color: 0xffd92e, opacity: 15 },
      Ink { id: 3, name: "Sky", color: 0x52bbe8, opacity: 10 },
      Ink { id: 4, name: "Rose", color: 0xff7596, opacity: 10 },
      Ink { id: 5, name: "Fern", color: 0x2f9e5b, opacity: 50 },
      Ink { id: 6, name: "Scarlet", color: 0xd42a30, opacity: 70 },
      Ink { id: 7, name: "Midnight", color: 0x1d2951, opacity: 90 },
    ],
  }
}

test "every sample can be read" { expect each(Sample.all).design().width >= 64 }
