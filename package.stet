stet 55 sha384:26ddffcae810c9e652173bd82c143449b901fbec22662ef3d37be99e9c436ea6b13803723d2f2c6d0cbd96cded67af8a

// All that this program may access. If its code needs more, stet check says what to add.
limits src/main.stet
  // A link may leave the surveyed folder and come back into it by way of any other.
  may read anything
  only src/links may use system.any_path
  // Names are compared by `names.name_key`, which disregards more than this does.
  only src/names may use unicode.name_key
