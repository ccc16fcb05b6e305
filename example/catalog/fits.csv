style,fit,first_position,first_dimension,second_position,second_dimension,min_mm,max_mm
Trail,last in outsole,outsole,cavity_length,last,length,0,6
Trail,insole under last,last,length,insole,length,0,10
