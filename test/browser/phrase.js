// Three even steps, and when they're due in the first four repeats.
export const phrase = [0, 400, 800];
export const due = [[3676, 4052, 4428], [5156, 5508, 5860], [6540, 6868, 7196], [7828, 8132, 8436]];
