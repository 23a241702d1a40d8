# Brand Palette Rollover

An HTTP service that recolors a library of logo variants when a client changes its palette.
