pump,tank
1,diesel
2,diesel
