# Drawing Markup Queue

An HTTP service that bundles engineers' changes by sheet, and works out which sheets must be issued together so that no change appears half made.
