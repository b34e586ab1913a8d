# Places a turret's barrel in the world.
size   = scale 1 1 3
pitch  = quat 1 0 0 4 normalize
yaw    = euler yxz 30 0 0
mount  = translate 0 2 5

aim    = compose pitch yaw  # first pitch, then yaw
barrel = compose size aim
world  = compose barrel mount
