// Which of the numbers in like command lines tell their members apart, as a shard's does. One that
// they all share, such as the time of the launch, says nothing about which is which.
