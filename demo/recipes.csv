recipe,instrument,quantity
Suture (Ward),Needle holder,1
Suture (Ward),Adson forceps,1
Suture (Ward),Mosquito clamp,4
Suture (Ward),Towel clip,2
Suture (Ward),Mayo scissors,1
Suture (Plastics),Needle holder,1
Suture (Plastics),Adson forceps,1
Suture (Plastics),Mosquito clamp,4
Suture (Plastics),Towel clip,2
Suture (Plastics),Iris scissors,1
Skin Biopsy,Needle holder,1
Skin Biopsy,Adson forceps,1
Skin Biopsy,Mosquito clamp,2
Skin Biopsy,Towel clip,2
Skin Biopsy,Iris scissors,1
Skin Biopsy,Skin hook,1
Minor Basic,Needle holder,2
Minor Basic,Adson forceps,2
Minor Basic,Mosquito clamp,6
Minor Basic,Towel clip,4
Minor Basic,Mayo scissors,1
Minor Basic,Kelly clamp,4
Minor Basic,Senn retractor,2
Tracheostomy,Needle holder,1
Tracheostomy,Mosquito clamp,4
Tracheostomy,Towel clip,4
Tracheostomy,Kelly clamp,2
Tracheostomy,Senn retractor,2
Tracheostomy,Tracheal hook,1
Tracheostomy,Trousseau dilator,1
