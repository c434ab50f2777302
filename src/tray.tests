import ./mistake { Mistake }
import ./tests/samples { tag }

test "a tray's columns are found by name" {
  expect read("Grams;Note;Label;Layer\n2,5;burnt;A-1;104\n7;;A-2;105")
    == [tag("A-1", "104", "2.5"), tag("A-2", "105", "7")]
}

test "a mistake in a tray is reported with its row" {
  expect read("label,layer\na,1") fails Mistake { message: "row 1: there's no column called grams" }
  expect read("label,layer,grams,Layer") fails Mistake {
    message: "row 1: there are two columns called layer",
  }

  expect read("label,layer,grams\na,1,2\nb,,2") fails Mistake {
    message: "row 3: the layer is blank",
  }
}

test "a tray may have one column of counts" {
  expect read("Count,label,layer,grams\n18,B1,104,240\n,S1,104,5.5")
    == [tag("B1", "104", "240", 18), tag("S1", "104", "5.5", 1)]
  expect read("label,layer,grams,count,COUNT") fails Mistake {
    message: "row 1: there are two columns called count",
  }
}
