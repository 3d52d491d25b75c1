// The recipes and names that the tests of the whole command share.

// What to pack, and the end of the summary that `pack` gives for it.
pub data Sample { recipes: Text, names: Text? = none, options: Text = "", summary: Text }

const demo_recipes: [u8] = embed "../../demo/recipes.csv"
pub const demo_bench: [u8] = embed "../../demo/bench.txt"

pub const demo = Sample {
  recipes: demo_recipes.utf8_lossy(),
  summary: "5 recipes and 11 instruments, indexed for up to 6 differences",
}

pub const snap_and_saw = "name,instrument\nSnap,Mosquito clamp\n40117,Bone saw\n"

const minor_recipe = "recipe,instrument,quantity,notes\nMinor,Probe,1,inspect\r\n"
  + "Minor,Kelly clamp,2,\"\"\"\"\r\nMinor,Bone saw,1,\"blade, 6\"\"\"\r\nMinor,Towel clip,4,\r\n"

pub const minor = Sample {
  recipes: minor_recipe,
  summary: "1 recipe and 4 instruments, indexed for up to 6 differences",
}

// These use a mix of main names and other names.
const mixed_recipes = """
  recipe,instrument,quantity
  Suture (Ward),Needle holder,1
  Suture (Ward),mosquito clamp,4
  Suture (Ward),Mayo scissors,1
  Suture (ER),Needle driver,1
  Suture (ER),Snap,3
  Suture (ER),Mosquito clamp,1
  Suture (ER),Mayo scissors,1
  Biopsy,Needle holder,1
  Biopsy,Snap,2
  Biopsy,Skin hook,1
  Biopsy,Adson forceps,1
  Dilation,Hegar 3,1
  Dilation,Hegar 4,1
  Dilation,Hegar 5,1
  Dilation,Hegar 6,1
  Dilation,Hegar 7,1
  Dilation,Hegar 8,1
  Dilation,Hegar 9,1

  """

const other_names = """
  Instrument,Name,maker
  Mosquito clamp,Snap,
  Mosquito clamp,SU2702,Acme
  Mosquito clamp,SU2703,Acme

  MOSQUITO CLAMP,snap,
  Needle holder,Needle driver,
  Adson forceps,1 x 2 Adson,
  Bone saw,40117,Acme
  Bone saw,bone saw,

  """

pub const mixed = Sample {
  recipes: mixed_recipes,
  names: other_names,
  summary: "4 recipes and 12 instruments, indexed for up to 6 differences",
}

// Some of these names look as if they had a quantity.
const gauze_recipes = """
  recipe,instrument,quantity
  Suture (Ward),Needle holder,1
  Suture (Ward),Adson forceps,1
  Suture (Ward),Mosquito clamp,4
  Suture (Ward),Towel clip,2
  Suture (Ward),Mayo scissors,1
  Suture (Plastics),Needle holder,1
  Suture (Plastics),Adson forceps,1
  Suture (Plastics),Mosquito clamp,4
  Suture (Plastics),Towel clip,2
  Suture (Plastics),Iris scissors,1
  Skin Biopsy,Needle holder,1
  Skin Biopsy,Adson forceps,1
  Skin Biopsy,Mosquito clamp,2
  Skin Biopsy,Towel clip,2
  Skin Biopsy,Iris scissors,1
  Skin Biopsy,Skin hook,1
  Dressing,10 x 10 gauze,1
  Dressing,Probe,1
  Packing,2 x 2 gauze,2
  Packing,4 x 4 gauze,2
  Packing,Probe,1

  """

pub const gauzes = Sample {
  recipes: gauze_recipes,
  names: snap_and_saw,
  summary: "5 recipes and 11 instruments, indexed for up to 6 differences",
}

// A spreadsheet's export, with a byte-order mark, its own order of columns, and a blank row.
const exported_recipes = "\u{feff}Quantity,Notes,Instrument,Recipe\r\n2,,Kelly clamp,Minor\r\n"
  + "1,curved,\"Mayo scissors, 6\"\"\",Minor\r\n,,,\r\n1,,Probe,Minor\r\n3,,Kelly clamp,Biopsy\r\n"
  + "1,,Probe,Biopsy\r\n1,,Skin hook,Biopsy\r\n1,spare,kelly  CLAMP,MINOR\r\n1,,3 handle,Knife\r\n"
  + "1,,2 x 3 handle,Knife\r\n1,,P\u{e9}an,Single clamp\r\n"

pub const exported = Sample {
  recipes: exported_recipes,
  options: "-d 2",
  summary: "4 recipes and 7 instruments, indexed for up to 2 differences",
}
