// A watch begins after the warm-up, and a victim is chosen from one look. By then a fork may have
// lost its parent, and look like that parent. So this remembers who was above each process.
