#grip { fill: transparent; cursor: grab }
#grip.holding { cursor: grabbing }
