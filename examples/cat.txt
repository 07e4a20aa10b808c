   /\_/\           
  ( o.- )       _  
   > ^ <______ / ) 
   (          ' /  
    \  ______  (   
    (_/      (_/   
