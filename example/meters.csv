meter,from,to,accuracy_percent
well,Borewell,Main sump,2
north,Main sump,North loop,2
south,Main sump,South loop,2
food-line,South loop,Food court line,2
tower-a,North loop,Tower A,2
tower-b,South loop,Tower B,2
food,Food court line,Food court,2
stp,STP,Flush ring,3
top-up,Main sump,Flush ring,2
flush-a,Flush ring,Tower A,3
flush-b,Flush ring,Tower B,3
overflow,Flush ring,Storm drain,5
