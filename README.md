# Dredge Cut Designer

Draw channels and berths over harbor soundings, and see how far their sloping sides spread and how much mud must come out.
