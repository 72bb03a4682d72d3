# Name That Powder

Identifies crystalline powders from their strongest X-ray diffraction peaks.
