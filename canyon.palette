// Canyon at dusk
ochre     = #CC8833  // the walls
clay      = rgb(80% 53% 20%)
sandstone = hsl(33.3 60% 50%)
dusk      = mix(ochre, night sky 25%)
night sky = #124
haze      = rgba(255, 255, 255, 0.50)
flare     = rgb(300 120 0 / 80%)
