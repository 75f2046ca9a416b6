import numpy as np

energy = np.load("energy.npy")  # axes: beach, hour=24, direction=24
exposure = np.load("exposure.npy")  # axes: beach, direction=24
tide = np.load("tide.npy")  # axes: hour=24

arriving = energy * exposure[:, None, :]
share = arriving / arriving.sum(axis=2, keepdims=True)
hourly = arriving.sum(axis=1)
surf = np.sqrt(hourly) * tide
rhythm = np.fft.rfft(tide)
