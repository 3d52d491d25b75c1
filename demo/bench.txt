Needle holder
Adson forceps
3 x mosquito clamp
Towel clip
Towel clip
Skin hook
