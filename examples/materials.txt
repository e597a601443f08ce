# The farm's number for each material, and then its name.
3 plaster
12 worn brass
